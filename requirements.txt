# The module uses only Python's standard library.
# files: src/pillow_fit
