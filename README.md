# All Lines to the Sneeze

A command that invents a town, and maps how every speck in one wedding sneeze got there.
