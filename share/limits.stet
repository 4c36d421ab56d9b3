// Limits that both the page and the server go by.

// In a group of two, either person could work out the other's rating from the average.
pub const lowest_minimum = 3

pub const max_questions = 20
