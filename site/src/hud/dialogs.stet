// Which of the dialogs are open.

pub var shows_help = false
pub var shows_board = false

pub fn show_help(is_shown: Bool) { @shows_help = is_shown }

pub fn show_board(is_shown: Bool) { @shows_board = is_shown }
