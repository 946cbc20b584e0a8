// Shows whose account it is. Anyone can join under any name, so only the address tells that, and a
// name is kept in a small box of its own, where it can't move, cover or reverse anything.
import icons { Icon }
import ../../src/people { Person }

pub view AccountName(name: Str) { <span class="account-name" title={name}>{name}</span> }

pub view Address(email: Str) { <div class="address" dir="ltr">{email}</div> }

// The address comes first, since a name can be made to look like one.
pub view AccountLabel(person: Person) {
  <div class="account-label">
    <Icon name={icons.mail}/>
    <Address email={person.email}/>
    <Icon name={icons.user}/>
    <AccountName name={person.name}/>
  </div>
}
