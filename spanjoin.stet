// Joins two lists of spans by overlap, containment or a minimum shared length, and reports the
// parts of each span that nothing covered.

pub module
