// Who may do what.

// The roles of accounts. Everyone else has role 0.
pub const accountant_role = 1
pub const admin_role = 2
