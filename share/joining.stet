// Whether people can create their own accounts. They can't, since a stranger could join under an
// employee's name, and be shown the leave that payroll then records for her.
pub const anyone_may_join = false
