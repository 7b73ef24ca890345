// What a terminal sends for the keys that have no character, and the runs of keys that tests share.
pub const escape = "\x1b"
pub const ctrl_c = "\x03"
pub const up = "\x1b[A"
pub const down = "\x1b[B"
pub const right = "\x1b[C"
pub const left = "\x1b[D"
pub const shift_tab = "\x1b[Z"
pub const delete = "\x1b[3~"
pub const backspace = "\x7f"

// These keys plan Amina at 10:00 on day 1, and then Baraka at 14:30, 15:00 or 15:30.
pub const amina = "1" + right.repeat(3)
pub const and_baraka_1430 = "2" + right.repeat(6)
pub const and_baraka_1500 = "2" + right.repeat(7)
pub const and_baraka_1530 = "2" + right.repeat(8)

// These plan the target's order on day 2.
pub const tuesday_order = "1{right.repeat(5)}21"

// Plays the day, skips to closing and goes back to the plan.
pub const play = "\r\r\r"
