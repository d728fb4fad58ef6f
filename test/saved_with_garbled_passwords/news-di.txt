8:00 on summer 1, year 1: It's summer now.
8:00 on autumn 1, year 1: It's autumn now.
16:00 on autumn 2, year 1: Now you may prune cy's tree 1.
16:00 on autumn 2, year 1: cy says: Mind my tree.
8:00 on winter 1, year 1: It's winter now.
8:00 on spring 1, year 2: The best harvest of year 1 was 16 fruit, by cy.
8:00 on spring 1, year 2: It's spring now.
14:00 on spring 1, year 2: di says: Sorry about that.
