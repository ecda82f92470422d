// How the family's screens name a friend. Two friends may share a name, so a collector gets the
// email address too. `addresses` is from `Server.requests.addresses`, and is empty for anyone else.
import ../../../src/account { Friend }

pub fn full_name(friend: Friend, addresses: Map<Text, Text>) -> Text {
  address = addresses.get(friend.id) else return friend.name
  "{friend.name} ({address})"
}

// The address is set apart, so that nothing in a name can pass for it.
pub view FriendName(friend: Friend, addresses: Map<Text, Text>) {
  {friend.name}
  if addresses.get(friend.id) is some(address) { " " <span class="address">"({address})"</span> }
}
