.finishers { overflow-wrap: anywhere }
