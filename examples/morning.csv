time,leg,event,name,other_leg
2027-01-05T09:00:00+01:00,L1,incoming,555-0101,
2027-01-05T09:00:01+01:00,L1,menu,main,
2027-01-05T09:00:09+01:00,L1,leave,,
2027-01-05T09:00:09+01:00,L2,ring,201,L1
2027-01-05T09:00:09+01:00,L3,ring,202,L1
2027-01-05T09:00:09+01:00,L4,ring,203,L1
2027-01-05T09:00:09+01:00,L5,ring,204,L1
2027-01-05T09:00:09+01:00,L6,ring,205,L1
2027-01-05T09:00:15+01:00,L2,hangup,,
2027-01-05T09:00:15+01:00,L3,hangup,,
2027-01-05T09:00:15+01:00,L4,answer,,
2027-01-05T09:00:15+01:00,L5,hangup,,
2027-01-05T09:00:15+01:00,L6,hangup,,
2027-01-05T09:00:15+01:00,L1,join,C1,
2027-01-05T09:00:15+01:00,L4,join,C1,
2027-01-05T09:01:50+01:00,L1,hangup,,
2027-01-05T09:01:50+01:00,L4,hangup,,
2027-01-05T09:05:00+01:00,L7,incoming,555-0102,
2027-01-05T09:05:00+01:00,L8,ring,201,L7
2027-01-05T09:05:00+01:00,L9,ring,202,L7
2027-01-05T09:05:00+01:00,L10,ring,203,L7
2027-01-05T09:05:00+01:00,L11,ring,204,L7
2027-01-05T09:05:00+01:00,L12,ring,205,L7
2027-01-05T09:05:04+01:00,L8,answer,,
2027-01-05T09:05:04+01:00,L9,hangup,,
2027-01-05T09:05:04+01:00,L10,hangup,,
2027-01-05T09:05:04+01:00,L11,hangup,,
2027-01-05T09:05:04+01:00,L12,hangup,,
2027-01-05T09:05:04+01:00,L7,join,C2,
2027-01-05T09:05:04+01:00,L8,join,C2,
2027-01-05T09:05:25+01:00,L7,hold,,
2027-01-05T09:05:28+01:00,L13,dial,201,
2027-01-05T09:05:28+01:00,L14,ring,305,L13
2027-01-05T09:05:33+01:00,L14,answer,,
2027-01-05T09:05:33+01:00,L13,join,C3,
2027-01-05T09:05:33+01:00,L14,join,C3,
2027-01-05T09:05:55+01:00,L8,transfer,305,L7
2027-01-05T09:05:55+01:00,L8,hangup,,
2027-01-05T09:05:55+01:00,L13,hangup,,
2027-01-05T09:05:55+01:00,L7,join,C3,
2027-01-05T09:09:00+01:00,L7,hangup,,
2027-01-05T09:09:00+01:00,L14,hangup,,
2027-01-05T09:12:00+01:00,L15,incoming,555-0103,
2027-01-05T09:12:00+01:00,L16,ring,201,L15
2027-01-05T09:12:00+01:00,L17,ring,202,L15
2027-01-05T09:12:00+01:00,L18,ring,203,L15
2027-01-05T09:12:00+01:00,L19,ring,204,L15
2027-01-05T09:12:00+01:00,L20,ring,205,L15
2027-01-05T09:12:07+01:00,L16,hangup,,
2027-01-05T09:12:07+01:00,L17,answer,,
2027-01-05T09:12:07+01:00,L18,hangup,,
2027-01-05T09:12:07+01:00,L19,hangup,,
2027-01-05T09:12:07+01:00,L20,hangup,,
2027-01-05T09:12:07+01:00,L15,join,C4,
2027-01-05T09:12:07+01:00,L17,join,C4,
2027-01-05T09:12:31+01:00,L17,transfer,410,L15
2027-01-05T09:12:31+01:00,L17,hangup,,
2027-01-05T09:12:31+01:00,L21,ring,410,L15
2027-01-05T09:13:01+01:00,L21,hangup,,
2027-01-05T09:13:01+01:00,L15,voicemail,410,
2027-01-05T09:13:07+01:00,L15,hangup,,
2027-01-05T09:20:00+01:00,L22,incoming,555-0104,
2027-01-05T09:20:01+01:00,L22,queue,sales,
2027-01-05T09:20:02+01:00,L23,ring,201,L22
2027-01-05T09:20:02+01:00,L24,ring,202,L22
2027-01-05T09:20:02+01:00,L25,ring,203,L22
2027-01-05T09:20:02+01:00,L26,ring,204,L22
2027-01-05T09:20:02+01:00,L27,ring,205,L22
2027-01-05T09:20:32+01:00,L23,hangup,,
2027-01-05T09:20:32+01:00,L24,hangup,,
2027-01-05T09:20:32+01:00,L25,hangup,,
2027-01-05T09:20:32+01:00,L26,hangup,,
2027-01-05T09:20:32+01:00,L27,hangup,,
2027-01-05T09:20:47+01:00,L22,hangup,,
2027-01-05T09:31:00+01:00,L28,incoming,555-0105,
2027-01-05T09:31:00+01:00,L29,ring,201,L28
2027-01-05T09:31:00+01:00,L30,ring,202,L28
2027-01-05T09:31:00+01:00,L31,ring,203,L28
2027-01-05T09:31:00+01:00,L32,ring,204,L28
2027-01-05T09:31:00+01:00,L33,ring,205,L28
2027-01-05T09:31:03+01:00,L29,hangup,,
2027-01-05T09:31:03+01:00,L30,hangup,,
2027-01-05T09:31:03+01:00,L31,hangup,,
2027-01-05T09:31:03+01:00,L32,answer,,
2027-01-05T09:31:03+01:00,L33,hangup,,
2027-01-05T09:31:03+01:00,L28,join,C5,
2027-01-05T09:31:03+01:00,L32,join,C5,
2027-01-05T09:31:40+01:00,L28,hold,,
2027-01-05T09:31:42+01:00,L34,ring,305,L32
2027-01-05T09:31:46+01:00,L34,answer,,
2027-01-05T09:31:46+01:00,L34,join,C5,
2027-01-05T09:31:58+01:00,L28,resume,,
2027-01-05T09:33:30+01:00,L32,hangup,,
2027-01-05T09:34:20+01:00,L34,hangup,,
2027-01-05T09:34:20+01:00,L28,hangup,,
2027-01-05T09:44:00+01:00,L35,incoming,555-0106,
2027-01-05T09:44:00+01:00,L36,ring,201,L35
2027-01-05T09:44:00+01:00,L37,ring,202,L35
2027-01-05T09:44:00+01:00,L38,ring,203,L35
2027-01-05T09:44:00+01:00,L39,ring,204,L35
2027-01-05T09:44:00+01:00,L40,ring,205,L35
2027-01-05T09:44:05+01:00,L36,answer,,
2027-01-05T09:44:05+01:00,L37,hangup,,
2027-01-05T09:44:05+01:00,L38,hangup,,
2027-01-05T09:44:05+01:00,L39,hangup,,
2027-01-05T09:44:05+01:00,L40,hangup,,
2027-01-05T09:44:05+01:00,L35,join,C6,
2027-01-05T09:44:05+01:00,L36,join,C6,
2027-01-05T09:44:20+01:00,L35,hold,,
2027-01-05T09:44:22+01:00,L41,ring,410,L36
2027-01-05T09:44:44+01:00,L41,hangup,,
2027-01-05T09:44:45+01:00,L36,hangup,,
2027-01-05T09:48:50+01:00,L35,hangup,,
