// What both the server and the page need to know about the list of what a repair waits for.

pub const max_waits = 10

// A cell of the table or of the spreadsheet.
pub fn as_cell(numbers: [Int]) -> Text { numbers.map(number => "{number}").join(" ") }
