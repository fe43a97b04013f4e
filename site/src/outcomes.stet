// The rows of a verdict. A row may have a `div` with its title and a `span` that says how he did,
// and then notes, each in a `p`. It has the class "missed" if he got it wrong.

pub view Outcomes(children: view()) { <ul class="outcomes">children()</ul> }
