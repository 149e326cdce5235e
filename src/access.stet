// Saves a file that just the same people may read and write as another.
import file_details
import io
import unix
import ./problems { Problem }

// Leave to read counts for 2, and leave to write for 1.
type Rights = Int where 0 <= it <= 3
const all_rights = 3
const root = 0

// Who may use a file. With an access control list, the three kinds of rights don't say it all.
data Access {
  user: Int,
  group: Int,
  of_user: Rights,
  of_group: Rights,
  of_others: Rights,
  has_list: Bool,
}

// Saves like `io.save`, but with the owner, group and permissions of `model`, which this user has
// to be able to read and write. If that would change anyone's rights, it fails and saves nothing.
// No other run may use the name `draft` meanwhile.
pub fn save_like(model: Path, path: Path, draft: Path, parts: [[u8]]) {
  claim before io.rename(_, _, _) { last keeps_rights returned true }
  claim if succeeds { io.rename(durable: true) returned _ }

  io.remove(draft, durable: false)  // A crash may have left one.
  {
    file = io.create_new(draft, replacing: model)
    if not keeps_rights(access_of(io.open(model)), access_of(file)) {
      fail Problem.cant_keep_access
    }

    for part in parts { file.add(part) }
    file.close()
    io.rename(draft, path)
  } catch failure {
    io.remove(draft, durable: false) catch _ {}
    fail failure
  }
}

fn access_of(file: io.File) -> Access {
  unix.Metadata { user, group, mode, .. } = file_details.metadata_of(file)
  attributes = file_details.attributes(file) catch io.Error { reason: :unsupported, .. } {
    List<List<u8>>()
  }

  Access {
    user,
    group,
    of_user: (mode >> 7) & all_rights,
    of_group: (mode >> 4) & all_rights,
    of_others: (mode >> 1) & all_rights,
    has_list: attributes.any(name => name == "system.posix_acl_access".bytes),
  }
}

// Only root can give a file to someone else, or to a group that its maker isn't in. That's no loss
// where the owner or the group makes no difference. Nothing here says who's in a group.
fn keeps_rights(was: Access, now: Access) -> Bool {
  claim if was == now { result }

  // Nobody gains or loses a right, whatever groups they're in. A new owner had them all before.
  claim every user: Int {
    every groups: List<Int> {
      if result
          and not was.has_list
          and (user != now.user or user == was.user or was.rights(user, groups) == all_rights) {
        now.rights(user, groups) == was.rights(user, groups)
      }
    }
  }

  is_any_group = not was.has_list and was.of_group == was.of_others
  is_any_user = was.of_user == all_rights
    and (was.user == root or (is_any_group and was.of_others == all_rights))

  now == Access { ..was, user: now.user, group: now.group }
    and (now.group == was.group or is_any_group)
    and (now.user == was.user or is_any_user)
}

spec fn Access.rights(self, user: Int, groups: [Int]) -> Int {
  if user == root {
    all_rights
  } else if user == @user {
    @of_user
  } else if groups.has(@group) {
    @of_group
  } else {
    @of_others
  }
}
