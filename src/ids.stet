// New ids and codes, which nobody can guess.
import server/saved_state
import ../share/reader_code

// The part of a new id that can't be guessed. The rest tells when it was made, which would show
// readers the order in which the authors thought of their characters.
pub fn random_id(edit tx: saved_state.Tx) -> Text { tx.new_id()[14..] }

pub fn new_reader_code(edit tx: saved_state.Tx) -> Text { random_id(edit tx)[..reader_code.size] }
