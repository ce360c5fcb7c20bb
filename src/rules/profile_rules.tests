import ../../share/profile { Profile }
import ../rows { SavedProfile }
import ../state { is_allowed }

test "people write only their own profile" {
  expect is_allowed("ann", db => db.profiles.put("ann", SavedProfile { shown: Profile {} }))
  expect not is_allowed("bo", role: :admin, db => db.profiles.put("ann", SavedProfile {
    shown: Profile {},
  }))
}
