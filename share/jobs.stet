// The kinds of work that a person may be allowed to do. src/access.stet says who does which.
pub type Job = handle_cattle | treat | ship | follow_up | run_yard
