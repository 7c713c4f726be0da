#!/usr/bin/env python3
"""People note a map's number, so at least 19 in 20 of maps 0 to 399 have to keep their story.

Run it as PROGRAM=./sneeze slow/towns.py after any change to the scenes, the labels or the layout.
"""
import os
import subprocess
import zlib
from concurrent.futures import ThreadPoolExecutor

# A sum of the story that each map was first published with, in today's wording.
SUMS = """
aba3 5e65 028b b9fc df73 2e1d fff7 3015 3b28 9b9b 210d 787e 1d84 aeb2 25e2 fed2 154a 813f 5897 9e70
3961 bddd 641b 627d fed4 cbda 6cdc 8c3a 514c 37b7 3fe8 845a 4b15 180b 6671 ce2f 4a3e af31 87d6 ff6e
31c9 11e8 f1c6 9125 4506 4428 3b22 5507 4a5a c80a 9829 62eb af2d 15c3 8a25 7f14 521d 1ea9 ef90 065c
ab99 1e9a f5fb e8ea 38f7 04ce f94e 8f7f 6033 784c 459e 144e 7521 432f 9610 052d d970 bb6a f1be bbf6
4f58 fe37 a774 c676 4c0f f89a 71aa 2c4f 6713 78a2 00ab a8bb cf30 a5e1 7144 b45a 103e a8b0 23c0 14ae
3c33 9e6d 2bdc c302 834e 949c 4294 bffb 040f 84d1 8dac d7d5 c6ff 273e 845b 5a7a f17e 9d21 bb35 0e2c
0fba 0a74 af6b 5a1f 9114 25e0 984b 90c6 f881 8e15 b0c6 6c83 6450 6f0b ceb8 b559 817c d51c 6ec4 46b9
1103 fd46 f724 72e6 e051 e2bd f00f 60cd 82c1 fab9 a69e 6715 2bad 10db 843f f7ce 316b 8c14 3a02 176d
a0bf bf52 bcb7 eff5 5385 d908 ec8f ace9 f905 12e3 0d03 8fbd 5a53 c42b 8326 922b 6bec d3f7 6fc7 dba9
4147 6898 3822 264c 418e 1376 808d cfb4 6d95 ae5a b08c 9192 a734 4cbf 3f68 85f8 c96c 2b7a 7579 3f99
ff8d fe4d 1e73 71ea fd41 21c0 24e0 ccf3 3117 4425 671e e058 319b 8585 78fb 05c9 7a48 a60b 0cb4 2266
3892 ead7 0e64 cb31 aa85 27de d1ea 98c0 e6d3 d661 98a0 dc76 a4ce 9063 69e9 2213 30c4 b654 77b6 ffe1
0f89 2c20 147b eab3 5f02 8a8d 4f6b 99fa 62f3 c0e9 8d60 9ef0 766e dfe6 4991 8184 cda0 9048 cb7d e1c2
5e3d f8c3 3901 c4c8 4b35 cb8b 147e 0971 7049 418d 1ce0 8c92 6afe 7eec 7241 78ec 42f3 bc75 abee 917f
99c1 6256 0e6b 5c45 be7a 7ab1 10a1 f44e 094d aef4 93c5 2a98 64d3 1355 2e75 7677 a115 2e8c f6e9 dba2
edba 8fa1 14ef 18a5 e537 9266 b3fb 25af 91c7 e4ce c1e7 4935 867b 3ec4 7805 22ec 5cb8 ac6d 2d4b 697a
3138 a8a3 8870 4e58 2841 9912 dcab 6cf5 714c 5b82 5119 e688 28cb 5c7b 30af c2f7 9088 18b3 bba9 855f
1f57 5c74 359e 8746 bcc8 b9bf 063c e6fc fe40 61e6 15af d7c5 ff1c 0117 19f1 6eb3 a2c0 d575 d5ec 6ef1
cd94 f587 ca17 b7c9 fd41 5aca 85f9 635e 130e 2768 19ad 4698 a8e5 e770 938e 3664 86fd 6809 6846 6560
e122 2346 bb6d 0d33 3b0d f4d1 606b 1ff0 51ff 013e 6142 a522 fd06 64c0 1bb3 3641 a47c bb87 c649 4272
""".split()


def story_sum(seed):
    text = subprocess.check_output([os.environ["PROGRAM"], "--seed", str(seed), "--text"]).decode()
    story = text.replace(f" (Map No. {seed})", "").split("\nThe vow\n")[0]
    return f"{zlib.crc32(story.encode()) & 0xffff:04x}"


with ThreadPoolExecutor(os.cpu_count()) as pool:
    changed = [seed for seed, found in enumerate(pool.map(story_sum, range(400))) if found != SUMS[seed]]
print("another story:", changed)
assert len(changed) <= 400 // 20
