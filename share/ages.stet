// Someone counts as a witness from the year in which they turn this old.
pub const youngest_witness = 5
