"""What the scripts in test/ and slow/ share. Nothing in this folder is a test by itself."""
