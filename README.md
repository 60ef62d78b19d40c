# Old Logo Finder

An HTTP asset store that finds retired brand files embedded inside other uploads, and works out the order in which to replace them.
