// A root's index may stick out past the left end of its fraction's bar.
