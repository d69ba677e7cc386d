date,takings
2025-01-06,868
2025-01-07,860
2025-01-08,895
2025-01-09,835
2025-01-10,798
2025-01-11,213
2025-01-12,194
2025-01-13,920
2025-01-14,916
2025-01-15,869
2025-01-16,884
2025-01-17,810
2025-01-18,283
2025-01-19,216
2025-01-20,877
2025-01-21,886
2025-01-22,832
2025-01-23,834
2025-01-24,777
2025-01-25,273
2025-01-26,187
2025-01-27,893
2025-01-28,895
2025-01-29,900
2025-01-30,868
2025-01-31,813
2025-02-01,274
2025-02-02,209
