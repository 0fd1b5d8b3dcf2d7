volunteer,status
v01,active
v02,active
v03,active
v04,active
v05,active
v06,active
v07,active
v08,withdrawn
v09,active
v10,active
v11,active
v12,active
v13,active
v14,active
