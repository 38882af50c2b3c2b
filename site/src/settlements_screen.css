.badge { height: auto; white-space: normal }
