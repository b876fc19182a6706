// Who may do what.

pub const staff_role = 1
