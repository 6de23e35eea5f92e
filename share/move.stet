// Moving a dinner, with what its cook was told that it would do. The page sends this back as it was
// confirmed, and the server refuses if it would now do anything else.
import time
import ./plan { Loss }

pub data Move { from: time.Date, to: time.Date, dish_id: Text?, losses: List<Loss> }
