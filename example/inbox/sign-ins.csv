date,pupil,time
2024-09-05,102,09:20
