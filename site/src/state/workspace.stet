// The switches, and who has each of them.
import ../rules/census { take_census }
import ../rules/example { example }
import ../rules/sample { everyone }

pub live board = example
pub live census = take_census(@board, everyone)
