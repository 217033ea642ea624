.masthead { justify-content: space-between; }
