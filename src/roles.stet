// Anyone who joins is a panelist. The head of the lab comes from the settings, invites the others,
// and says who else is in the lab.
pub table Role | rank: Int {
  panelist     | 0
  lab          | 1
  head         | 2
}
