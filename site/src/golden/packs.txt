1 88be7537 f72199e8 ef05355b
2 820d8340 21660b70 d8916543
3 72f08928 112cde2d ad51a5a7
4 b9c51163 57ff474c 29d4779c
5 d9281022 3587087c 23021d97
6 4d48549a d660463f 59782082
7 4675f3d0 7b1f991e 3b5dfad4
8 bb5d49aa ea728c4b eefce3c9
9 63d0a252 05e91821 ce389c99
10 801c37eb e112ba0e 1768d16b
11 db8fd25e dd76466f d13f21c4
12 d9704017 5ca4c667 cb987b5e
13 3278c157 cffc1ebf bf3356ef
14 e18efaa3 f0554a27 3cca962d
15 58872bbf 5514829d 07a8cbb3
16 e6908c75 fb23fdd9 e5cd5c26
17 97545d17 f56379a5 8b349542
18 d8ba5f00 a3051450 0b790702
19 c07a8cc8 eaa17067 ceee4f4f
20 7476d037 8a775bff 6b743227
21 c7962f90 801fd277 d40a081b
22 ce8ebdf3 1c2beade 6ac5a546
23 dce227f9 bb6aad67 cddfc93c
24 6e5716d6 0d5a2019 0f170ec8
25 a0f9a896 7e87c2a6 c96beb97
26 9ad92372 1a301342 d55021d9
27 8aec07dc 437ae764 326774f6
28 2b1a63cc 5f40ae54 4fe7a417
29 24287371 2e17cca9 8b4a99b1
30 380a9bf5 6c3b21b6 ca126d98
31 6e305d94 e6d169a6 ecb13a81
32 cce23f53 a3546b47 d5f22856
33 c509d443 6c75c926 1402e0f4
34 0cee4e88 d47a5113 4c6001fb
35 a7bcb8c6 eb970efc 61ffc9d6
36 b7b748e5 3b54652e 4011033f
37 738d23b4 01d5bdff 73959ba0
38 7e722fd2 e1f8eb07 b43dcf92
39 17564a5d 10ff59f1 0ab15c85
40 70328ac9 a5c9d436 30faf238
41 3a89bb77 b32161c8 4132e1fa
42 57935373 be253a7e 4f9364ce
43 13ee88eb 6ae65815 63d940ff
44 1b70671a 7efbc873 d7782342
45 e57b1c9b 43f726d7 783ebe41
46 e57a6773 936462a8 6e7b69cc
47 d7d9105e cee76809 9f76740d
48 3c486e9d d3bdafaa 2b337975
49 d731d691 e3d9ce89 c2640b56
50 d6583271 f8c9d3a5 4c1440f4
51 8baee694 eb0283cf 01172fd7
52 23807dfe c1f0d419 0ede82d7
53 9be64ddf 0e35600a c61dd792
54 6b881b79 157afe96 1a6f2e23
55 86be5648 ca6753ab 8b1ebc66
56 c066779b 21ec5ff2 ea06f001
57 cef0440f 36a002ca e3e4d0f7
58 40f8eccc 6c29a4a7 629d1d49
59 cd0215aa 9ba88ccd 17dd6c2e
60 0807afa3 c54ede3f c54c49b8
61 3a72d2a9 d696f633 8a1870e8
62 8c8c6773 63f465dd 21e81fcf
63 16dcd2fb a794d032 18239734
64 c0872078 d81fe720 13857285
65 305036c2 b61e3572 02965842
66 c623c1f6 d8da8021 1353236f
67 eeaba89b 0416a54f 0b2ea842
68 40c29c22 a6a1bcd4 01514ca9
69 4e0321f9 75f1fd31 6e91b2dc
70 883e4e01 da050a6e 2b077194
71 eae4dea1 1111f04a 127a57b8
72 4cb512ec dd7446cb de37f34c
73 6372af77 2606a39c 22d86af5
74 ab56b350 a7784c45 fef49347
75 a1b90da8 81788a25 76c395a9
76 2cb72124 a070e7f8 86108dcc
77 e76392aa 96f8c7c2 586e405e
78 04ec6a4b 2cc0928c ceaee63e
79 7e9e4569 1e3e5c8d 6d3467d5
80 43d966a6 a92b2771 93a59cdc
81 a4359474 52cfdbb2 43ee19cc
82 c1d14177 c17e21a0 f38198f7
83 a750786f 3dc5d4da e49bb2f8
84 23af03af 22b3bd9f 797286ff
85 5ac77da1 096bf06c b893cd51
86 c4eb0f38 b8bd8d9b e15ec229
87 2bec1607 c42902f5 abd5de6c
88 5ec20314 75125ac5 c8f4db39
89 4ba81ec0 9be6e31e 0da3a86c
90 9e3602a7 e84a9956 7f4d5235
91 65784670 a46868ac edd182c9
92 d46b9551 35fdfd53 2f9dbffb
93 c6a8ed46 7effebf0 23e32553
94 6f01adae 082c96a6 d47db238
95 81a47225 027c2ac7 e11d1d38
96 ae7391b3 fe418269 0417a648
97 4e24855a 8c0cbbd9 35c5021e
98 13e1251e 9d411e5a ef4fab15
99 ec22e289 04731e9a d7b59fe3
100 93f78934 069c8e75 6595e48d
101 65d0dbe1 af1ae4c7 c28ea45e
102 5dd5b482 e6df40cf 1abb2fca
103 51603095 f6904a35 2bfd635b
104 4d2af26f a066a2a2 1cbd8456
105 ea0203e5 e7d93104 d1399146
106 e06be047 0181aae8 f6f6e3e6
107 f39f1049 7060ee38 14e1ab63
108 597b3026 588dbd0a f07a5791
109 b84bdfb1 7b4a1f19 08dee725
110 30bb6d7b 3fd127ef 6037d796
111 0b7636d3 46c1d8be 89cde6ea
112 05954b46 91763993 a82edae2
113 295a6311 f15ce796 8d8df2b1
114 84b9cd4f 075ee254 cb213806
115 456455c7 a83cc0f6 403af8c1
116 66e86405 4ce9caee 3ff9a052
117 976cf000 f8c15010 54d6917d
118 1be7c941 f71c60ef 79ee1a1f
119 8ac950cc 95959a2c b8c70d0c
120 f889f6db 2a2878e7 a1665aab
121 bb03c43f 25208d25 a1894a72
122 99656091 58b12e44 54db6a0b
123 7521fafb d305a1ba ab8630f8
124 813ea893 de40b04e b9baa655
125 0d6830b2 55f3b026 55cdc052
126 1680be0d a84c6cd6 b40b5616
127 6c0bacdf 062091cc 70bfce21
128 e5a94afb 8db943db 5297583e
129 00cbc815 c329dcd6 16887259
130 3247951a 66c64b48 bf71964b
131 9caaebc1 0e0a385e 238736f5
132 b7ff0800 a7a35953 32ffaaa5
133 fce7b76c 1f4a0d09 fad0afdb
134 b6be8866 20269c22 3f2da5b7
135 d067b73b f49218a2 c797f5bd
136 983e4601 f597079b 3f11bb97
137 c5cabc3a 72c7e951 3266d5a5
138 b3546bc5 93b76104 42952f11
139 2b7ddaf0 ced1c8ab 470f2d1e
140 87fe52bc 26ce1247 1fed44bb
141 b94a542d af81be14 417927fb
142 55742f5f 40ac9cf0 0e2e39de
143 b5889438 ef237746 fcf29024
144 c3418614 47933595 e8b6b412
145 d49d3512 12109664 f294e0b3
146 9b1e3d49 60b526ea 62f095e0
147 bd184bb2 3a721b74 4f19d582
148 84d89d2f bdc5b137 45305118
149 b8cbe7c5 bfa66868 9bd2aef3
150 13976bbe f468b552 8f80fa89
151 f9b23349 54683f80 cdba0e7c
152 a02c5537 6789f4dd b812ea59
153 5693d075 4e43f6c6 6a520d64
154 b999991e e1edbf76 d8c908e1
155 7ef7df9e 1437c4f2 8b368ec3
156 e5912bed 6c1e929c 1e1ec6e4
157 cafb2121 10590c22 68474250
158 e00a90d3 0b02fa6d 32436b3e
159 c49fe512 7eeb0b98 73980dbd
160 9e65e3c4 4b116213 df9e114b
161 7b728638 0a0a28e3 cb588868
162 dd86737e 04efa8da 95b9528d
163 35cbaa6f ce305ad9 c1cc906a
164 9ab9dae1 926b6d33 21a0ff8e
165 ecf97827 339c2367 329e2c9f
166 a07e5da7 48b88ea9 07f722b8
167 e11bd22d 41fba729 96dca3d3
168 e1ce1372 975e5afa 5db97ea5
169 eb742ea7 0b2abae7 cde3f324
170 c5971d9d e767a0ca a557c39a
171 81a142f1 bb9e200a d71951a7
172 19429bfb fe17ba21 4e5846cc
173 82aa7bb1 baf03a31 e8a1145f
174 ae5e1c43 8429d8ca 9706a013
175 399328b4 6b66698f f6ea37d8
176 44ec2ead 6cfec28c 217e94d1
177 2ba3de03 2b3584db 197b2904
178 3c40006f c841c4b8 0db39c56
179 1338ced7 dd8f1bdc b6b201a0
180 5fae2af1 232a8737 203722a8
181 6e72315e 56484257 fbbee9b1
182 7b3541f6 b9c35aa2 9a28540c
183 7c5b7dbf 49f86827 d61aaecd
184 675822c5 9892df27 5d212037
185 e2b6fe5a 612fc644 997dc56b
186 c85279d7 33dd5002 69f8552f
187 2ad98ac7 7c877da6 ebbd4a9f
188 7672fdc8 3a004110 93f1500e
189 79ff8c24 37ff0f41 6701b8c8
190 a789b655 535a2d31 43e3a28c
191 2dce022f a01c70d9 7c72414b
192 2db9d80c e9610373 90ce9699
193 84a38c98 f7e97772 8da580cd
194 f900a1e5 3c9a6c44 675b174e
195 08f4e347 01a54760 b64aefe1
196 beed5c46 e99a009e 32a507e7
197 831884f5 0a41c7fb 5a76b645
198 d98695be ccb442ce d8edb6d6
199 210a36d0 59799502 309b6c7a
200 df52eb6a 54fa19f5 fa38d453
201 55f52317 7421c2ef 0c9a4307
202 8e7622d7 accd036d 040b7be2
203 0fa0feab 6d41c439 5ffcb40a
204 1cddaa87 a88ffdb1 bfc9050e
205 2b0a4c3c 78b38951 a4e8cb44
206 4801e24a f527b7fb efb03bf1
207 f808ec96 373bbcf3 29389595
208 c568d93c 790d96c9 9d57f0cf
209 6c1b13fb a60a8160 ea4e6f74
210 2ed4ec0a c8ddcf30 2e1d7d39
211 ca6858a7 9a1c7449 d3542173
212 e6c78d47 5b20b86c ca22e7ef
213 4deb6486 96da69b8 28cc961e
214 e04655b9 94a0d402 12656d0a
215 a00e7ab8 846c8756 8be390d1
216 7b48cc56 bf186e11 ad6fc54c
217 72979060 acfa1b40 79849648
218 0b17faaf 2ca0f559 a0831c48
219 a1cbd001 69379165 4b62b6a0
220 8ed88967 c0c8d601 e2b74a60
221 28885f9e c753502f 4de892a4
222 673119df 9d64abad 161b39a2
223 c7776ded d4faf1fb 572a9c91
224 7eb48201 11daba73 ed7c88fe
225 be90d5b4 5c314282 5ed19a0f
226 b0fc3910 e4912d1e c1e90936
227 c9ba85a9 d918e39e fed23d72
228 4037fc81 b3595ada 9ea9a475
229 d4e63371 e90dd9c4 f2f32ae3
230 f804f04b 248ee74f 64be2dd6
231 46658549 1edd72cf 740fcb02
232 afc1eb54 d2e0d2b2 e5cc93e5
233 8da97991 dfde33c1 67ae77dc
234 a3926b9d bc353d5e ddb25f2c
235 3e870c66 644a1eff b9b6bbf7
236 e9c12e06 7ec660b8 753425f7
237 c4f42a07 cb359e5a acfb5696
238 f804052b 7d52b07f 9b62d891
239 c2c3f341 87a942ef e0572c4e
240 c75d7e45 6a6f4160 1b565493
241 0548b512 9f49df8b 96c2c813
242 167e052e ddc4c4f6 faf3d3dd
243 4ec0b725 d7a3048f 6858a990
244 dafa5571 567a2e24 f77d8b20
245 1cb43d24 354cfd00 fcabdc6d
246 0efb1718 544dfe2a d461f4c3
247 7aa227ab 8c217472 972d49f3
248 8bd167f8 a1c59e9f b58179d7
249 911c2b49 ce53220d 8a49919c
250 7af41208 980fa474 3d91919e
251 f021031d fe90e44a e2652e2f
252 f61bf12c e6aaf7b7 38f386f0
253 4fc4169c 75c646c5 e259b103
254 110e53c3 c8e04e02 3250dd20
255 4d7687a6 671457cc 6be1e41d
256 b0a61797 62b3f2a9 c8b5351c
257 d0ad487c 93bda261 592f1df9
258 3c73cbf8 8699edaf 86e48723
259 45655d0d 51218060 7564de80
260 4aa80249 eb5f02ec c5481486
261 309fd788 c6777c62 0fb558cb
262 d4d126bf 1904e88a 1cf3791b
263 6c6d0e97 a410b4e9 09814341
264 2fb76faf ad67191a d9243732
265 1128a1aa 835e5de6 7a0ca30d
266 181e8af8 340e2e96 4a617b38
267 bdab7ca3 111ef037 fba28751
268 453f25b1 25c48efe 6186a41f
269 11a73a9f 36041826 c8e2007f
270 79249994 a8ffde8f 989b070b
271 940338b0 67250a7d d5aee634
272 7ad93da5 f3d09b7a fc6ea6ed
273 720a871b 6e3405f6 e47fa62b
274 72297738 003c174b 8e3b34d2
275 b45c67ad bf89ffe8 5106d284
276 30fa7c53 ef844099 6c7df9a1
277 ddfc7f32 96072972 8dc3cd61
278 b216ebe8 10ef6fba 854f764a
279 eb345bb1 5dbb3b2d 1a18b8be
280 02caa6cb 31249343 ba9bf639
281 2e0846a1 5d34404a 754f13e2
282 74f05eef 673b2b2e 0e263696
283 2fe99cca f0f7e13f 1b668211
284 53fe3412 955fd729 2bbc7829
285 0c9aa1f2 06ab3952 ae639b53
286 a704bee8 8d87ec7f 96bae355
287 cff7e075 e94e6688 a88508c1
288 9c844f81 191d4dca 9b7f185f
289 ff500cda 682e21d5 dbcc3fbd
290 463687a7 a2ef92b3 8604d874
291 acbce8cb f3ea35bc 7cd8f2a2
292 f17e48f5 2e38c01f c3da1767
293 80e63800 a0c093f4 0b5c440d
294 08eb5867 5b772199 d8bb7672
295 2803d7ea c6d991ed 882d4cb8
296 9be75798 e8096107 612db3d8
297 5fdc0bc8 7d084bf6 b54d383d
298 03557f33 1a86d162 8fdd5152
299 4b79ac99 5185eef1 922bf4f6
300 384c6b43 4a17ba18 7d4d6284
301 06284952 de278cfb a0c5a6cd
302 7ebf1989 bfca68b3 e6bdf39d
303 d966762f 1e93c242 203388ba
304 10497fd5 f88e16ee 61cbbc6b
305 e110deb0 ec44f671 725fe308
306 5f94ceee ca986426 33a72ab5
307 3770cbab 8aac3169 b6e30e0d
308 acadc2fc 8563ea35 de228cc3
309 df6f6a57 b06efd0a bb2392b5
310 8af04113 51dae51f 097195a0
311 663898dd 5c23cb66 2de7479a
312 7b0c0224 cfa04e29 c468c0f5
313 e17f123e 93da8b71 819a1328
314 2ce251e8 3c499397 a32b296e
315 396332e8 330e3158 7ab34356
316 b77931cd d20cae26 082e181c
317 4ac069c1 2ea5e236 571fcb49
318 c52ed79b a7a80d9d 3bc1e21e
319 1c031b51 e6e48b37 974b2590
320 22ffcc9b c15cd51a f2359b2f
321 6b05cd96 41813d1c 5f3f8a46
322 f5eb1101 d00272dc eb7988ae
323 7ef5cd16 8fe6525a a1e8c51e
324 c31565f3 7786f5a4 2bf675f6
325 73500b55 3b326fc1 ad866c49
326 6e869923 a90d5ebd cc3e28c7
327 f72b33c3 92164272 d6d42696
328 83bcecd8 d1d6c3e0 5112bc03
329 29f8116d 6a3af511 fed2b6ba
330 872b2fd4 1b24b96d add90810
331 ae568c7d 2f334e70 512f8dac
332 093a5e4c ea742bbc 593af10c
333 5ce0158a 451c4eab a553738e
334 b3a36b08 e41a84ce d2efaa13
335 c7cf47cf 047f3d8e 06406ed3
336 93c3bae2 aa20e4c4 0cf63f1b
337 db97b641 b9fa26cc e88dede8
338 d1bc42c2 6fc34419 b6d1fb33
339 d56af50f be6ed9ec 71c6b4d5
340 fa6ab01a abb86a1a 04174efd
341 8e71ddb9 3b9bb5e3 8186d033
342 068a65ed d248a537 e54fe1a5
343 924e6f03 5d6b8fb2 366db4c6
344 5af7cd6a ae5fcf13 7e851236
345 28f9e5d0 4887e28f f6e97b2b
346 c27d5003 3e6a754d a7cfec94
347 5cd797c7 b4c109da 8ba6f462
348 ee36ec7e 551488f6 303fcb3c
349 cf8e719c 8afb17d8 5f1490fa
350 8b952665 f9b8a35a be59a8fa
351 5a86e5da 5dac0ea9 5238a8dc
352 fdb1d2c7 eb1e7ec7 12639084
353 f6b235f6 81445d63 5c43b7f1
354 742a728e 250a1552 c7949f55
355 6f623685 ca3ea474 a1119dab
356 5a5c06e5 68b93b36 5577dfae
357 0576aa3c ad45cb8a 00fd1700
358 e844761b 0c239195 37b03bcd
359 cf85deb3 a2e28aa1 a1ea6e88
360 80c9cbbd 33b7b4dc 581e3933
361 0738cf17 1cef7734 71cd0ea6
362 1d514857 69b199f2 b455286c
363 b3ccc4ad d6ef0545 5cc3d4a4
364 3bc2bd73 1c6598eb bd19b5f4
365 889e1ff1 bc01ed2c 4463dac0
366 41c58048 43a0f083 686ed66b
367 7ef0ea2e 4c4d3567 90a5bfa9
368 e1f46c9e c2f343b5 6bbd8f4b
369 fcf3419f cf2fcc15 7628aeaf
370 b09c8033 6c9ca10c 8ccca114
371 38678948 223447e3 2cc60b4b
372 c5d242cd 3afe2dac a1215d70
373 ddf65d01 0579064b 3c376327
374 6fb3f57e c8ea11cd c24b36ae
375 5891eea6 fc477183 783640e5
376 53659d14 4204fcf9 247fd86c
377 1e836a99 109f6379 9732c260
378 c8afee94 de9b070d 2b63e922
379 549123d5 ecad6576 866593fa
380 b6c6a1ec c464e587 59e2c5b1
381 98c79db7 ce4956a3 1585f864
382 f3d71db1 3926d721 fe6f908f
383 deac11e0 7ac68f36 3697ebba
384 62597b11 a350910e 0af4ac87
385 e61e2dd0 3d67db7c 2e9edf6d
386 a9275b0b 6f8af59e bc267d5b
387 5d0f5db9 8f2bb3e8 74624c5c
388 cc76ed21 b6c6b962 a467f722
389 fe5aee4e 1abbe877 f4df4ad9
390 568cc123 2bf586b5 4ca3a25f
391 3394eda9 39bde136 1ce2bbb2
392 c2fb22b6 ea764aaf d6736466
393 c97e4057 b23d2e14 9ccb436a
394 3bb8f770 ca932e5c b5e86bde
395 2316037a cfa82378 8aa3ec3f
396 d7ba7bed 9a4b5823 d6663870
397 a17766b5 8db83124 d3080588
398 b83e11bc fe8fba22 e6b9a824
399 09ca0b0d d78f41bb 60e3faa0
400 cc937c09 12a9bf30 3835c451
401 4be80d37 fb7635c8 fed6cace
402 40b5b772 a869a378 fe239442
403 8d8db8c3 87992b33 7c01d68c
404 13515ff9 c09a0dd5 450ec5d8
405 d5f06665 353baa3e 77bd6471
406 634d1079 1fcc4c42 052541a1
407 b1b69d56 45bb01ca ce74a0ba
408 b14a2716 a7b255dd 0cc4a32f
409 84e0996f 1355200d 05712ffb
410 9a69a7dd 2bcacf9f 10a3956b
411 a06baa5b 0062414c b8e5c8c8
412 67252c9d cb8393c5 ca708e8b
413 523b537f 019be8ef 9d78f3b8
414 21a5126b c03cf2ff 08972aab
415 ca738c95 6e2d1ef6 d557def5
416 0469c1c2 f27dd7f3 def86c58
417 c47e088f 0f0f7197 570b99be
418 6f433f44 a03333a1 d96fb430
419 965bd6cf 8a6d912e 2bb5f0f8
420 dd9c3845 2744ccea c770dc90
421 4b7f9746 7956ce12 58afeeca
422 52984be3 2c53825d b8b55b1a
423 a2bb111a 39fedb42 e6629b48
424 d86e43f4 23c31434 d68115d0
425 a6b02031 fc0b611d 704dfb2d
426 97e46bb5 7728d5d1 334e5a5d
427 4916987e ed011e01 285fba08
428 47b3c185 141078da 2c201e43
429 69bfe681 3a878b9c 9b680dbc
430 f0b1e6bc 4df48d49 d306fa37
431 725bd9a0 8e0fa75f 9b2f06e1
432 975f09d4 d1cb4665 67d66c98
433 bb1373a6 d76afb97 b19626c4
434 5628e710 5d0cf979 96fc4087
435 d2db5001 5eeffe4b a4e93f4b
436 a68f494f 46566cd9 ceb0a7c8
437 300ec8b0 892f284d 5f004427
438 a2d83e38 c5f5221f d49e8760
439 75a4244c 62f5751f bf37c770
440 8ec5a3dd d668c043 fcb35d85
441 2c6be408 a43b8740 2f1acea7
442 220709c2 087a3744 bab43a07
443 d837d588 4527c9f8 4d43f03e
444 258c808f ef8e673b 9d66d2e9
445 5275e487 1ecdec94 350ce557
446 8597dac3 34a4bd71 4106b968
447 0666ec6b ebdf00d8 a9bdd009
448 5ab546b4 a196bd1e dd56e61f
449 7980f3ae 17ed0cfb aa826a8a
450 c97fe437 6aa41aac 7f97c792
451 01f7db14 f4f5da2b dff2f6bd
452 99f24b9f 72b0802e eb161d0e
453 41a10ce0 fa62b63a 0e5326f8
454 7388dd34 22c48162 43445876
455 26b8af10 680c95ea 731f1cfe
456 88e49c87 f88700d4 1e9c2dd9
457 7e0e9326 8ab5307c 4e3cc9b6
458 a28dabbf afbec3b3 e98a2521
459 f3fea82c 9a107feb 0be8d437
460 a7d20e3e bf2c33c5 d4f22960
461 bcc0d60c 1ffe2219 96f41108
462 fc457113 335c5bf8 7d10e6c9
463 fcc321fa 9c3819aa ad537991
464 fbb56490 dee9f988 8d22a6d6
465 5af219b0 5d03271d 0909bc9d
466 13143cec aeefefef 218b459e
467 3e9057ab 0fd6f1a4 2591659b
468 ea2eb8bb 555ad93f 4e77dc6c
469 20d42e66 92536817 ab55b6f2
470 1370084f af3e5ffa 7292077b
471 362b9653 1bf5a94d 8e01f527
472 243b02e0 3a34569c 3ef4865f
473 bbe9a708 d1a6d877 4e827c15
474 8d385d33 d1d3264d 6fe6490e
475 4be7b07d 3dab00f3 16999557
476 137a764e 88f82143 c836448b
477 08110392 f545f9cc 3c385fef
478 7e2cf027 724ef3d8 6e00b00f
479 eae19024 05821f7b 8ac23650
480 a4815337 b2243dbf 866fda0d
481 c6c8b47a 68c33069 fa58b97b
482 286aae81 8c245f2a d63e0aa4
483 1e0081e3 03be2ac4 6710fd92
484 53ddf60a c11461d4 4a592b1d
485 20cb0803 3d6bf3ae 09d1dd1e
486 fe837147 cb30d3cf 11333a21
487 1bf3ed29 65da05a3 1339abdc
488 267bf14e 275a4f64 a5585962
489 9c9c7612 422bbfae 6e4b4fc6
490 2fe59e9a c0f877f5 bd46d468
491 03baa38a 3254ae44 dcc6dd7b
492 468b4b27 6d6db279 29525122
493 683b1d60 c0bcf4cb 5d5444bc
494 ca297918 0faa0a39 cafa4611
495 0f9d3e2f 77d8b8d7 6aabed9b
496 b38318fd 42df6274 499189d7
497 904bef4b 7eeac4b0 4eab1731
498 4f933641 5301812c 5f4839ef
499 346874e7 fdabfed0 41cac4d7
500 37ed7c2f 378138ec f09c1256
