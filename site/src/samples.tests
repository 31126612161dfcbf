// Peeks and calls that several files of page tests use, written as player.tests reads them.

// Stroll No. 1 is where a first visit begins. It's D/C E/C A/B A/D F/C, which leaves the dogs
// sitting as BDAEFC.
pub const winning_calls = "F/C A/D A/B E/C D/C"

// These three views leave only one braid that fits it.
pub const enough_peeks = "ABD CDE ACF"

// Each of these brings the dogs home, but has the wrong dog on top in one call, or in two.
pub const wrong_last_call = "F/C A/D A/B E/C C/D"
pub const wrong_third_call = "F/C A/D B/A E/C D/C"
pub const wrong_last_two_calls = "F/C A/D A/B C/E C/D"

// On Squirrel! No. 3, these peeks find every crossing, and these calls undo a lookalike, and lose.
pub const third_squirrel = "/?walk=squirrel&tangle=3"
pub const lookalike_peeks = "ABD ABE CEF BCE ACE CDE"
pub const lookalike_calls = "F/C E/A A/E C/E D/B D/A C/D D/E E/D F/E E/F D/C C/D A/B"
pub const third_squirrel_win = "D/B E/A F/C A/E D/A C/E F/E C/D E/F D/E A/B E/D D/C C/D"

// On Squirrel! No. 8, these calls lose, though they leave every view hanging or sliding straight.
pub const eighth_squirrel = "/?walk=squirrel&tangle=8"
pub const sliding_calls = "C/B A/F A/C B/A A/E D/A C/B E/C D/C B/E D/B B/C E/D D/E"
