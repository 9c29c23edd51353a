// Who may do what. Only invited people have accounts, and all of them may read the yard's records,
// apart from what a follow-up says.
import calls
import server/backend { User }
import server/private_rows
import ../share/jobs { Job }
import ./follow_up { FollowUp }
import ./roles
import ./roles { Role }

// The first row that matches wins.
table does(role: Role, job: Job) -> Bool {
  :owner           | _              => true
  :hand            | :handle_cattle => true
  :vet             | :treat         => true
  :shipper         | :ship          => true
  :vet or :shipper | :follow_up     => true
  _                | _              => false
}

// Apart from an owner, nobody who ships cattle can change the records that hold them.
claim every role: Role {
  if role != :owner and does(role, :ship) {
    not does(role, :treat) and not does(role, :handle_cattle)
  }
}

table refusal(job: Job) -> Str {
  :handle_cattle => "Only a ranch hand or the owner can do that."
  :treat         => "Only the veterinarian or the owner can do that."
  :ship          => "Only the shipping manager or the owner can do that."
  :follow_up     => "Only the veterinarian, the shipping manager or the owner can do that."
  :run_yard      => "Only the owner can do that."
}

pub fn may(rank: Int, job: Job) -> Bool { does(roles.with_rank(rank), job) }

// NOTES.md's table, a job at a time. It goes by the saved rank, as every caller does.
pub proof fn jobs_are_as_listed(role: Role) {
  claim may(role.rank(), :handle_cattle) == (role is :hand | :owner)
  claim may(role.rank(), :treat) == (role is :vet | :owner)
  claim may(role.rank(), :ship) == (role is :shipper | :owner)
  claim may(role.rank(), :follow_up) == (role is :vet | :shipper | :owner)
  claim may(role.rank(), :run_yard) == (role is :owner)
}

// NOTES.md's table again, for an animal that was marked as gone by mistake.
pub proof fn putting_back_is_as_listed(role: Role, is_flagged: Bool) {
  claim may(role.rank(), job_to_put_back(false, is_flagged)) == (role is :hand | :owner)
  claim may(role.rank(), job_to_put_back(true, false)) == (role is :shipper | :owner)
  claim may(role.rank(), job_to_put_back(true, true)) == (role is :owner)
}

pub fn permit(rank: Int, job: Job) {
  claim succeeds == may(rank, job)

  if not may(rank, job) { fail calls.forbidden(refusal(job)) }
}

// Whoever marks an animal as gone may undo that. But it would also undo a flag, so that's for an
// owner.
pub table job_to_put_back(was_shipped: Bool, is_flagged: Bool) -> Job {
  false | _     => :handle_cattle
  true  | false => :ship
  true  | true  => :run_yard
}

pub fn follow_up_action(user: User, saved: FollowUp) -> Text? {
  claim (result is none) == (roles.with_rank(user.role) == :hand)

  if not may(user.role, :follow_up) { return none }
  Text(try saved.action.read(private_rows.read_as(saved.action.owner)))
}
