date,session,class,pupil,mark
2024-09-03,am,1A,101,absent
2024-09-03,am,1A,102,present
2024-09-03,am,3B,301,present
2024-09-03,pm,1A,101,absent
2024-09-03,pm,1A,102,present
2024-09-03,pm,3B,301,present
2024-09-04,am,1A,101,absent
2024-09-04,am,1A,102,present
2024-09-04,am,3B,301,present
2024-09-04,pm,1A,101,absent
2024-09-04,pm,1A,102,present
2024-09-04,pm,3B,301,present
2024-09-05,am,1A,101,absent
2024-09-05,am,1A,102,absent
2024-09-05,am,3B,301,absent
2024-09-05,pm,1A,101,absent
2024-09-05,pm,1A,102,present
2024-09-05,pm,3B,301,absent
