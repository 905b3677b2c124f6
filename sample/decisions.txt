issue March 12, 1987

# The photograph on page 2 stands alone.
publish geese-photo Spring comes early
