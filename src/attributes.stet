// Asks Linux for extended attributes, which include access control lists. Stet can only ask about
// what it has opened, which leaves out links and would disturb pipes, so attributes.c makes the
// calls.
import glue

// `name` has its namespace, as in "user.comment".
pub data Attribute { name: List<u8>, value_bytes: Size }

pub port Attributes {
  // `below` is the path from `source`, or is empty for `source` itself. A link has its own
  // attributes, and not its target's. The list is empty on a disk that doesn't support them.
  list(source: [u8], below: [u8]) readonly -> List<Attribute> fails glue.LibraryError
}
