// What the service remembers about a frame.

pub data Frame {
  caller_id: Text,          // who the frame's key signs in as
  held: Set<Text> = Set(),  // the pictures that it had at its last check-in
}
