// What a closed run leaves for the next one.
import json { Json }

// `revision` is the shelf's as the run was closed, which tells one closing from another.
pub data Closing { revision: Int = 0, given_up: List<Text> = [] }
pub Closing is Json
