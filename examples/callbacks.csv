time,leg,event,name,other_leg
2027-01-05T09:00:00Z,L1,incoming,555-0101,
2027-01-05T09:00:20Z,L1,hangup,,
2027-01-05T09:01:00Z,L2,incoming,555-0102,
2027-01-05T09:01:00Z,L3,ring,202,L2
2027-01-05T09:01:05Z,L2,join,CL2,
2027-01-05T09:01:05Z,L3,join,CL2,
2027-01-05T09:01:30Z,L3,transfer,410,L2
2027-01-05T09:01:30Z,L3,hangup,,
2027-01-05T09:01:30Z,L4,ring,410,L2
2027-01-05T09:02:00Z,L4,hangup,,
2027-01-05T09:02:00Z,L2,hangup,,
2027-01-05T09:03:00Z,L5,incoming,555-0103,
2027-01-05T09:03:05Z,L5,voicemail,main,
2027-01-05T09:03:30Z,L5,hangup,,
2027-01-05T09:04:00Z,L6,incoming,555-0104,
2027-01-05T09:04:00Z,L7,ring,201,L6
2027-01-05T09:04:05Z,L6,join,CL6,
2027-01-05T09:04:05Z,L7,join,CL6,
2027-01-05T09:04:20Z,L6,hold,,
2027-01-05T09:06:40Z,L6,hangup,,
2027-01-05T09:06:40Z,L7,hangup,,
2027-01-05T09:07:00Z,L8,incoming,anonymous,
2027-01-05T09:07:10Z,L8,hangup,,
2027-01-05T09:10:00Z,L9,incoming,555-0101,
2027-01-05T09:10:00Z,L10,ring,201,L9
2027-01-05T09:10:05Z,L9,join,CL9,
2027-01-05T09:10:05Z,L10,join,CL9,
2027-01-05T09:11:40Z,L9,hangup,,
2027-01-05T09:11:40Z,L10,hangup,,
2027-01-05T09:12:00Z,L11,dial,203,
2027-01-05T09:12:00Z,L12,ring,5550103,L11
2027-01-05T09:12:08Z,L11,join,C1,
2027-01-05T09:12:08Z,L12,join,C1,
2027-01-05T09:13:20Z,L11,hangup,,
2027-01-05T09:13:20Z,L12,hangup,,
2027-01-05T09:14:00Z,L13,dial,203,
2027-01-05T09:14:00Z,L14,ring,555-0102,L13
2027-01-05T09:14:30Z,L13,hangup,,
2027-01-05T09:14:30Z,L14,hangup,,
2027-01-05T09:15:00Z,L15,incoming,555.0102,
2027-01-05T09:15:15Z,L15,hangup,,
2027-01-05T09:16:00Z,L16,dial,204,
2027-01-05T09:16:00Z,L17,ring,555-0102,L16
2027-01-05T09:16:30Z,L16,hangup,,
2027-01-05T09:16:30Z,L17,hangup,,
