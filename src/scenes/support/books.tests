// The books that scenes start from. Each function that opens some returns an accountant.
import json
import server/scenarios { TestClient }
import ./people { log_in }
import ./requests { february, january, line, load, only_gb, only_us, record, revise, transfer }

// Registers the songs and the parties. The title of "blue" is "Blue".
pub fn open_books(
  songs: [Text] = ["blue"],
  parties: [Text] = ["ann", "bo", "cy", "agency"],
) -> TestClient {
  clerk = log_in("admin")
  for song in songs {
    title = json.object().put("title", "{song[..1].upper_ascii()}{song[1..]}")
    expect clerk.put("/songs/{song}", title.finish()).status() == 200
  }

  for party in parties {
    expect clerk.put("/parties/{party}", json.object().put("name", party).finish()).status() == 200
  }

  clerk
}

// Ann owns all of the song "blue", which has these lines.
pub fn books_with_lines(lines: [Text] = [line(january), line(february)]) -> TestClient {
  clerk = open_books()
  expect record(clerk, "claim - ann 1/1 2025-01-01").status() == 201
  expect load(clerk, lines).status() == 200
  clerk
}

// Ann has 1/2 of the song a, less 1/4 that she sold in US, and 2/3 of b, with 1/3 on loan in GB.
// Bob has all of c. Each song earned 310 in January, both in GB and in US.
pub fn open_catalog() -> TestClient {
  songs: List<Text> = ["c", "b", "a"]
  clerk = open_books(songs, ["ann", "bob", "pub", "fund"])
  for song in songs {
    lines = ["gb GB", "us US"].map(start => line("{song}-{start} 2026-01-01 2026-01-31 310", song))
    expect load(clerk, lines).status() == 200
  }

  sale = transfer("sale ann bob 1/4 2024-01-01", only_us)
  loan = transfer("loan ann pub 1/3 2024-01-01", only_gb)
  expect revise(clerk, [], [transfer("claim - ann 1/2 2020-01-01"), sale], "a").status() == 201
  expect revise(clerk, [], [transfer("claim - ann 2/3 2020-01-01"), loan], "b").status() == 201
  expect revise(clerk, [], [transfer("claim - bob 1/1 2020-01-01")], "c").status() == 201
  clerk
}

pub const the_sale = "sale ann fund 1/1 2026-01-16"

// The latest revisions of the songs a, b and c.
pub fn revisions(clerk: TestClient) -> List<Int> {
  ["a", "b", "c"].map(song => clerk.get("/songs/{song}/history").int_at("revisions.size"))
}

pub const march = "m US 2026-03-01 2026-03-31 100"

// The line w runs from March into April.
const year_lines: List<Text> = [
  "j US 2026-01-01 2026-01-31 40",
  march,
  "w US 2026-03-30 2026-04-05 70",
]

// Ann has half of the song a, whose lines have these words. Carl has all of the song b.
pub fn open_year(lines: [Text] = year_lines) -> TestClient {
  clerk = open_books(["a", "b"], ["ann", "bob", "carl"])
  expect revise(clerk, [], [transfer("claim - ann 1/2 2020-01-01")], "a").status() == 201
  expect revise(clerk, [], [transfer("claim - carl 1/1 2020-01-01")], "b").status() == 201
  expect load(clerk, lines.map(words => line(words, "a"))).status() == 200
  clerk
}

// Deal d in the tests that start from `open_year`.
pub const all_of_anns = "sale ann bob 100% 2026-02-01"

// All that accountants can change in those books.
pub fn whole_books(clerk: TestClient) -> List<Text> {
  paths = ["/songs", "/parties", "/deals", "/songs/a/history", "/songs/b/history", "/songs/a/lines"]
  paths.map(path => clerk.get(path).body)
}
