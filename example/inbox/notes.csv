pupil,from,to,session,decision,reason
101,2024-09-03,2024-09-04,,excused,fever
