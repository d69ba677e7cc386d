date,takings
2025-12-16 07:00,68
2025-12-16 08:00,151
2025-12-16 09:00,67
2025-12-16 10:00,68
2025-12-16 11:00,63
2025-12-16 12:00,68
2025-12-16 13:00,57
2025-12-16 14:00,60
2025-12-16 15:00,50
2025-12-16 16:00,58
2025-12-17 07:00,69
2025-12-17 08:00,145
2025-12-17 09:00,60
2025-12-17 10:00,67
2025-12-17 11:00,68
2025-12-17 12:00,68
2025-12-17 13:00,53
2025-12-17 14:00,70
2025-12-17 15:00,56
2025-12-17 16:00,70
2025-12-18 07:00,68
2025-12-18 08:00,148
2025-12-18 09:00,59
2025-12-18 10:00,53
2025-12-18 11:00,52
2025-12-18 12:00,65
2025-12-18 13:00,70
2025-12-18 14:00,65
2025-12-18 15:00,52
2025-12-18 16:00,61
2025-12-19 07:00,52
2025-12-19 08:00,153
2025-12-19 09:00,54
2025-12-19 10:00,50
2025-12-19 11:00,59
2025-12-19 12:00,63
2025-12-19 13:00,63
2025-12-19 14:00,53
2025-12-19 15:00,51
2025-12-19 16:00,69
2025-12-20 08:00,159
2025-12-20 09:00,51
2025-12-20 10:00,62
2025-12-20 11:00,68
2025-12-20 12:00,60
2025-12-23 07:00,67
2025-12-23 08:00,148
2025-12-23 09:00,66
2025-12-23 10:00,57
2025-12-23 11:00,51
2025-12-23 12:00,59
2025-12-23 13:00,50
2025-12-23 14:00,52
2025-12-23 15:00,53
2025-12-23 16:00,69
2025-12-24 07:00,67
2025-12-24 08:00,141
2025-12-24 09:00,56
2025-12-24 10:00,63
2025-12-24 11:00,59
2025-12-24 12:00,69
2025-12-24 13:00,58
2025-12-24 14:00,54
2025-12-24 15:00,51
2025-12-24 16:00,60
2025-12-26 07:00,60
2025-12-26 08:00,151
2025-12-26 09:00,54
2025-12-26 10:00,62
2025-12-26 11:00,62
2025-12-26 12:00,64
2025-12-26 13:00,66
2025-12-26 14:00,62
2025-12-26 15:00,70
2025-12-26 16:00,69
2025-12-27 08:00,157
2025-12-27 09:00,53
2025-12-27 10:00,69
2025-12-27 11:00,66
2025-12-27 12:00,58
