# sway

Shakes a stack of floors with a ground motion record, and finds the weakest story.
