125eda43 b7639848 c17e85d1 76ee3bdd 39b5a58f 87e83ea5 ef30dd5a e3d30042 bd3490ad 980aa80e
60e6733b bec140ba de451550 c890e4f0 2bba47a3 67c85b42 2e5bde57 e739a9f1 e18b2795 3594b4fd
12b3c38a 55572670 89d9630b df4a6706 d03ba966 3825e21b 6ff3e4a7 de8d743f 5eab15f4 f364112a
9080e957 854efdbe f4749e5d 465aafc7 0c9069b9 7992f7c9 4eaa91cf bdcfee07 c237e150 e300a61f
4f89d76c b2706cce a24323c7 1eba11e1 489d1e5e c063be33 1593809e 51a77258 9306278f 542af5f8
535e5c4e 30e0bf98 bbbc4201 9a9d10e1 605243e2 ebfa7c72 f99a7a22 9d047a7d 961888a1 a77376da
98dd1f91 0509e02a e60553a1 dcfec109 ffde8de8 c7bca060 f2cce76c 1716f844 a17fd240 f8a91f1d
15b95046 58e05d46 d525c1fa fbf0f779 ae0f20f5 512b2a8d bed5d918 22b57661 ae5f0e61 a75396bc
96f1e1dc a0b8f2ee fbda26bf 0e603745 d291304a 04fa1f23 90057a0a 9cbf15c1 c5a13196 31169a35
baa4d2fd 6ceb58d2 aa8c9077 d2b98f19 25db81fc a99084ca 7e69e252 9367a101 940e87cf 1d7dbbdf
d43b24fc bd1ba961 33d480ca 895193ff 3bd83bc0 0ffe9946 89744b4e 9e76b9c0 edfd9765 4f91208b
b44540d9 a08c8a47 ef7d78d8 e6aa1f01 e0b03316 c06cb206 f2b66a78 c2fa9648 e7e8b836 aa9b9525
4f04920d 2f846288 2e8c2b6f 89d5d96b 57dae751 6506206a d018efd7 b6f99ef4 b0ec52ba 9cbec315
500ffd89 d142f3bc 14cb0dcd 7865974c 814192e4 2c914315 060a1668 09329ed2 2bd9f8a4 c34a96af
608c92d5 11c17da0 06cb7c71 99feb74d 370dc96d f230504b 25648021 6d13a3df 7dcf675c 87a2d5d8
c4bf5104 631992c6 d3c53793 2ca3dd27 8da20952 d2a867c1 289f2d07 1facc8d2 7ac39150 287dcc90
1a9f93b9 719df040 61f38dd3 5ea37a8c e0a20a2d 677599b6 b1c0ba50 2fab4de2 373069d9 94180233
4057fd43 81221042 a06b8083 475b2f6f 3bc97f74 fa7e4e27 846051cc c70ae2f5 08e3cc0c d39ab165
427c0c6c 79ca036b 5ea44dbd eb0388c2 719dd4c6 ea2d1fa1 edac7704 4f558603 cb15c81a 580cc560
fbc11c16 2faffb2f a2a30592 00e9c124 25cc3d53 bcbb34a2 02baf8ab 00110a83 b69d7099 cfb2b0ca
58bffaaf 9e49c420 28c3fe4e 75c03fb4 6e929e4b dc7edc61 f4d38198 eb0e1307 7250ee86 50f1848e
5e98185a c0a67178 cf317705 e67b7e28 3237a723 6b0dfae2 a9b3e02a ddbbd271 4482be7f adb6eeab
a0a60f1e a4954d7d 42d6f56a 84c181e7 e87e41e2 896b16b8 793491d2 ac986492 a9c38e94 4fab2ba4
7f214971 5ed58640 38035206 e25b168a f1bfdcd6 a7d017bc 48daba75 885f6bef 38301581 a426270a
78ab30fa ecf9eb50 a81aa1aa 4e140a53 6f271a2b cbdee321 26e1e6eb 721d3a6b 2524f2f2 a5d6b327
912bb8e0 b43b3a09 56a29b44 e766fad2 0f0adc12 0fa4138b a146d377 fc4bb164 43848a2b c5440929
2012a46d bfada527 d4d32389 7f2af7bd de0a2759 a2477df4 e423de78 ca87471b 917a5899 39306327
0c886db5 2afae406 660dc76f a49d0e14 099eefa2 6873babc 77f7252d 4669cebe 6e00b1c8 a519644e
672d7e1f 0c9d3a4e 85d67b22 d35c6dd7 b68e0645 2d74d012 a181d6f0 749ee701 d428678c d0c8c377
d3f417ea 28e22344 2f1756ac 2161393a 25851da8 1eb10bd4 18929015 5bc4b050 ab7ad3d1 6379a84a
e4056ac4 057d57ce ba80e3a6 a71bbf4f d119c479 07c2385f d4ef57ec ec7d5440 46751c2c b6d2630a
a3c15460 bd1d1f6a e830f1db a5ab10e6 6574f6e8 3f475052 8caebafd aaf5554c a46e8e54 378c09f5
a885fbbc 2d4a1a7e ca17960d d585f522 edc30b96 16647785 9f540e8c fe826293 e78896f5 a182097f
8e349b35 a627ad50 0c1d1ccd 58c216ba c69bd90c 832c6038 e6102bdf 2997922c 65ef3a50 73721432
65e78cfa b8772e36 3369fccb e0c01656 81b23af5 bad7d056 c187c7d0 3b6f0ae9 c9b69131 3e0a89d4
6515770f ab8d34d1 f015a568 70fcf706 d7a3732a 029e8b96 56320b81 ac569323 81b59257 8e14a4ae
4f998794 94336b75 664c2dbe e5b7fe77 f71cf948 663f980c bb87beeb 1a58a6e0 4763d809 8a60915a
e0b52900 82b9d8b1 648c6206 34cad729 65ea2efa 1bee38e7 6b5bfde1 f363713d 72ef1a18 231cc6f0
83db0fc6 8725320d 34fdbfa8 ebfae527 74138558 34293159 f5234da5 017b1826 5d4efff2 9a091cd1
1ddd9c39 03e2676a ae811c59 42301e85 c8c206d9 c9a51e0d 4a66fc53 061f82ea e10e5fad f79a6f07
da86f7e3 ebf781a9 55b487a7 5d868b36 423af42c 2e73516f e87adacb f0542477 155e5207 816b09b2
55da534e 05eaa58e 1328e074 749c1117 1db4f20a 637b6a2d bd72d235 6bc0fd94 fc5df390 4b19ef33
7b5d296a ab3a8adf 22daccab 2d8eaae3 b02cd39c 2a70eaae 61e8af5d 845dc3d7 c30a636d 2e4c86c7
73a04c6d 5200d8c1 042ce512 0e24aebb e2faa6bf 76472585 5a8eb783 ed2b4b82 7fd55818 dc5dad10
2f81d477 e10201b8 15f16bd4 d6a07fce fc7e8557 bc250105 333ec7e9 54ee479f 87dc67e3 4ce10ecd
703ab465 ad30bccc 82b7e8e3 2fde3a17 982ccc11 3bd6fe01 1347d222 eabfe2be 9eb8af4e 67b87f22
ad5066aa 3e318d4c 6b417af3 d3073780 6fb55ce8 163b803f d52baad8 73bd7496 91a1c852 79638987
0e561255 8fddaab8 39a15c67 254baeea 486b2bab 22d7075e 19630825 b6e4a876 becaec2b fcb238d5
d1ac02d6 533806cd 8e96cd33 9c8dfe36 9b04c1bf c5cde052 2cdee59f 32729584 fc624645 6c0fe8e3
2cb45bf4 d9095fdd 33fe7c39 3285ec61 f322ba90 28d2c331 e882f311 d2cce7fd 4fd2465e 0ac0f3f1
b7ce0ba9 fdd98ab3 7b8f1348 c3ccf9ae 1a44b03a 395211cb c1208b4d 4008e2e3 8f3357d1 ea409c09
01584398 066da6f0 6a6c16da 42e88085 d98be5f4 f00cddaf ac65ead7 4187cc82 a3d11673 5804136b
6ae096c0 47579f4d 0c042931 52374212 64575d84 d68cc9c4 081b555e 4fba1e48 be0b6105 eee9e814
56bd4b4b 3bafcdfa f797633f 3cd74ea6 983b1ba7 f8dd3b0d e22e60a5 d751f503 9cd424bd bd656368
41855da9 df924d1f 1a4ed8e8 53e4d829 4ca9dff0 08fcf33c e71f1679 ef0e983b 65f8a850 5915b05c
1dd95d50 2c197165 96f2e68c 409ab440 6c4c9488 949189e9 030c50b9 0d80bf8f 01217303 f40b2450
6d14d9fa 5619d385 8dc19771 8b87f034 883f2e1f 81ffc69e 639dbb3c a68787d1 41ec014f 85d6a670
c03a9737 8b00435e 93dfb9d5 b147171e 70217b53 3cb1cbc1 ca283997 6c56da68 24e9ff9f ee37453e
3802b329 c959b32d efa0a74a b954aacd d166c8c5 0c835d4d e399a68c ce198167 e28aee78 ee385cc7
b90a2c10 b7b49c5d c3ed74c2 ac65172c 8b1ef468 efe18f40 d8707acb 75c36cb8 e0756f3e 9fe23180
5c0b4d73 42f10290 5e07ca44 7b8dd47d 455ac48f b6a82120 53b2809f b649df58 fd05072e c4b78265
a390749e 7bcac819 57076063 d32d8f93 1e2ae2eb 0ab34293 6bf59a7e 97869877 44bd55e1 ee1f2bae
5848f8bc 6aabcd25 76b429b5 eb8db86b 35db29bc 6ce0bbd9 7d4c312f 1ad96d77 213fca80 5bd39246
54b33c7a 8de9bbd4 3b1777ce c39ea3ad cd6772a8 71ecf216 0c9fce8e 29513e3a e0736879 f5135fdd
86217a85 ba4de6f3 4efeb6a5 945c311e a2c720ee 7e2d4f26 c82806c8 d65f07ef 7c8e5b66 71de5fe8
a787ac2e e48be1ab d8fc0190 0d677d15 a2524d38 3776cfd1 8d6f8f1b 19b2bcf2 adf96979 854da60b
60434b7a e5b5a5bc 7e75135c 3ef49cd7 e60ff451 d3a11f5b e3d483c9 c9514ef4 9516298a 0202a57e
877ec93a 505c7b07 19c5cc27 1ed33f12 a1456921 31c3bdde c78e4361 de8c51ee 91a3471a 59b73051
d698fe68 43039a2a 8ace04ff 315fe1cc 7658627e dc1ad31c 415c647c eb33ed56 1335a209 8ccf7f45
a30c4a66 beb82946 f67d4b0e 5be2b2b0 89849a66 56489397 bf745605 3c30f5c6 39fbe218 9239005f
c3da862e b1b3f070 4068dc4b 6133421f 1404469c 752bbf01 ea89cfd4 4a6495e8 270ccef6 5e2eb496
cd931851 97a2c211 90533c35 e94d6b6e d361bc40 bd9dad57 ac0d470a a3a01eee 244df246 b416137d
ab7cf0c9 0c0fd8e9 61d92fce 0206b10c 73214d11 41d5baf6 0a5273cd 54ad867c fee215bc d6754645
ecdab7f6 5b6be3c0 80d72425 162fcd1f ed640064 e03e88e3 0758f471 e9429c5d c6da905c 9186fba3
4439c9f3 bda6e0e1 2b364836 62608193 44fbfcba d18c780e 0e94ac53 46a57899 3606d8b3 51b2bd2e
ec8a4341 c9ce5e4f c7703e13 cd9c5410 3a31cb06 7a57bede 6aff5e17 b9c36803 4411f757 03d8fec6
96bb77b7 7e7e48d5 d241c8e6 e998c2b3 d53aa38b 8d5bb018 2408c86b 3e0d8b7c 600b1b61 336ee575
28cff3e0 1ffa2278 c76a3e09 5c12e39b 4d4ffe0b 55fe08b1 5e9a290e 256d0336 3cc59a42 b5cea818
b21b62d2 1c77747b 7a132b19 5c0b5243 a02cf7e1 ee3967b4 6567401c 60158889 b3c1f7e6 27099868
729fb6a9 00c3fc5f 31f14253 9417939d 519bcc77 e9dd86da bcb6e61a f50fe8e0 2f216c65 a61c2108
23a44ad3 02bfe864 34ec0537 7005da03 789f0a15 1f5071ba 85ab3594 3badde18 f0eb002b 3d1d1128
f7abb53d f04030cc d8624dfe 66bb6d8c 0d650039 92f5a939 febb6845 a5483e18 84995816 ed13298a
bd4d6043 86b1ef59 c4c82db4 d3cd3643 3aebc42c 3e025a16 579b9263 a12c7609 ab659212 d965ad9b
b8b5a704 11625cc2 a2ca5303 515d30d9 7d366d79 aa2ca1b7 b3222bed 14340e6f b41f46f6 ccb28448
7a01c1fd 0e276444 1a8d077a 6450c069 9cf5658f 42918655 403f16d6 652c62ba 338917f8 8f4a045b
2448863d 04ac9006 96e2ebc6 7aaf9ae1 e79b8875 b0bb7b94 6ec7ed4f c9b66f3d 00c292b2 9a4f37b6
150a1c92 3901a212 27381103 c6d5e1a4 a30f120f bed7efb4 8550e53f 7ad4f5be f1a0a6b9 ecef22bc
4a046e42 e8877f24 2d205c59 dc1f82af 42fd412f ad557b5f 0c305d63 874e393a 7e0c0a1a ffbcd931
a451237c a01c3128 bb71994a b29a98d3 a70de1ce 368c0553 30ae7eae ec3ce08f 54539fcb ac970cac
6a8c8a17 705b2e00 275760bd f4cca8ad c00eefc4 7d723fe0 1caaf212 ee50d84f 1671dddf 6b2aa9f3
04b265d9 c2606024 d7b61fb3 c8509c57 d47328da 73683eab 1ea063e8 36f31590 fda816c6 4d9d2541
dd4c0771 76b1d491 bdfef9e9 84b7263e 86a0c1a4 bed68b28 1ff1eeab d5e0e06f 791ed838 acb21bce
9d08b825 ff50e6f9 3daac875 0062bb6f 8d22f3bf 7aae670a cd69cc9a 6f7fec35 30de3eb1 9db7607c
8134a8fa 8e5f633d c99480ca 7db4fdb8 7cf93656 2ababfc0 22ad609b 8b19bf9d eebf0023 2aeb49b2
89c9b510 19c6ec8c caf6e37d 3c3e0e80 80a04905 df09b10f 0f7a65d1 0cbbedd8 dd473a42 750a9ab7
b9a6ca9d 9846b389 3819b540 f3c3d62c 326feeca 5daff72f be795358 7c1bfc07 19023e6b 51fd20fd
881433a7 93d4e9fe 635379ee e37f9d03 10861226 43b7c5c1 37aee34e ae9305c4 d8cad832 726ead93
327b5204 707cdfad 9ebbd1ca e295b470 8743d6db bf5e13d1 17699bac 7a4df846 fdb7a6ab 5e21cfe0
b92a9937 0ec53d10 09ecbe42 9cd30ef8 2a3d8c0a 0b541bad cd236897 3f64f115 b5a2043e 1bc2c3b6
c8d20de1 a151902a 7e1545f7 3f7fec4b 8ee120ff bc3ffd6b 62b6595c 513579ed 2ca8caea
