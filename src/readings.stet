// What a rule proposes to say for the next few tokens.

import ./boundaries { Stop }

// `count` is the number of tokens, and `stop` is what a period among them may mean.
pub data Reading { count: Size, spoken: Text, stop: Stop = :nothing }
