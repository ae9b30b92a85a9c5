// How things are named and written, so that they read the same on every screen.
import ../../src/sails { Sails }

// The sails' name, after a dot in the color of their curve.
pub view SailsLabel(of: Sails) { <span class="sails series-{of.color}">{of.name}</span> }
