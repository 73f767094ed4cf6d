// The editions of the rules. A season is finished under the one that it began with, so none is ever
// changed, renamed or removed. "Adding an edition" in README.md says how to change a rule.

pub type Edition = first | second

// Every new season begins with this.
pub const latest_edition = Edition.second
