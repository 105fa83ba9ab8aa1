"""What the scripts in test/ share. A script imports from here, and never from another script."""
