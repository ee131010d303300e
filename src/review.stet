// What's known about the differences between a diagram's two descriptions.
import ./pairing { Pairing }

// The nodes are matched once, when the second description comes in. The pairing is stored because
// finding it is the costly part, and so that a later release can't change what was asked about.
pub data Review { node_pairing: Pairing }
