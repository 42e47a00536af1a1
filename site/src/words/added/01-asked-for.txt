appearance banded cleaned cleared connection cooled cooling cools darkness deeded hedged helpful
independent movement
