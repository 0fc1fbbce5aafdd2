"""What the test scripts share. No script imports another, and nothing here imports the code in src/."""
