"""Fits one weight per snow pillow to an archive of paired readings."""
