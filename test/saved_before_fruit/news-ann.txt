8:00 on spring 1, year 4: It's spring now.
8:00 on summer 1, year 4: It's summer now.
8:00 on autumn 1, year 4: It's autumn now.
8:00 on winter 1, year 4: It's winter now.
8:00 on spring 1, year 5: It's spring now.
8:00 on summer 1, year 5: It's summer now.
8:00 on autumn 1, year 5: It's autumn now.
8:00 on winter 1, year 5: It's winter now.
8:00 on spring 1, year 6: It's spring now.
8:00 on summer 1, year 6: It's summer now.
8:00 on autumn 1, year 6: It's autumn now.
8:00 on winter 1, year 6: It's winter now.
8:00 on spring 1, year 7: It's spring now.
8:00 on summer 1, year 7: It's summer now.
8:00 on autumn 1, year 7: It's autumn now.
8:00 on winter 1, year 7: It's winter now.
8:00 on spring 1, year 8: It's spring now.
8:00 on summer 1, year 8: It's summer now.
8:00 on autumn 1, year 8: It's autumn now.
8:00 on winter 1, year 8: It's winter now.
8:00 on spring 1, year 9: It's spring now.
8:00 on summer 1, year 9: It's summer now.
8:00 on autumn 1, year 9: It's autumn now.
8:00 on winter 1, year 9: It's winter now.
8:00 on spring 1, year 10: It's spring now.
8:00 on summer 1, year 10: It's summer now.
8:00 on autumn 1, year 10: It's autumn now.
8:00 on winter 1, year 10: It's winter now.
8:00 on spring 1, year 11: It's spring now.
8:00 on spring 3, year 11: bo cut 1 shoot from ann's tree 1.
8:00 on spring 3, year 11: bo says: What an old tree!
