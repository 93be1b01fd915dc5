// README.md says what each of these means to a user.
pub const success: u8 = 0
pub const damage_found: u8 = 1
pub const drill_found_a_fault: u8 = 1
pub const failed: u8 = 2
pub const not_confirmed: u8 = 3
pub const id_taken: u8 = 4
