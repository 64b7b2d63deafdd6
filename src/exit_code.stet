// The exit codes that this program chooses. std/cli gives 2 for a wrong option too.

pub const success: u8 = 0
pub const bad_hits: u8 = 1
pub const unreadable: u8 = 2
pub const output_lost: u8 = 3
pub const cut_short: u8 = 4
pub const closed_pipe: u8 = 141
