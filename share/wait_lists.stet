// What both the server and the page need to know about the list of what a repair waits for.

pub const max_waits = 10
