// Where the student is, and what she can do from there. This module knows nothing of the screen.

pub data App { selected: Size = 0 }
