date,takings
2025-01-06,470
2025-01-07,545
2025-01-08,569
2025-01-09,546
2025-01-10,727
2025-01-11,1537
2025-01-12,620
2025-01-13,520
2025-01-14,544
2025-01-15,508
2025-01-16,607
2025-01-17,681
2025-01-18,1520
2025-01-19,593
2025-01-20,510
2025-01-21,499
2025-01-22,524
2025-01-23,590
2025-01-24,749
2025-01-25,1530
2025-01-26,620
2025-01-27,490
2025-01-28,489
2025-01-29,529
2025-01-30,549
2025-01-31,746
2025-02-01,1509
2025-02-02,561
