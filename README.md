# thumbs
On-screen sticks, direction pads and buttons for a touchscreen.
