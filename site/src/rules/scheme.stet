// The ways in which someone who has failed may try again.
pub type Scheme = mangle | disguise | springs | tea_tray | carpet | tonic
