{"args": ["a", "--free", "1M", "--block-size", "128KB"], "files": {"a": "x"}, "exit": 2, "output": "", "error_has": "--block-size"}
{"args": ["a", "--free", "1G", "--block-size", "1mb"], "files": {"a": "x"}, "exit": 2, "output": "", "error_has": "128K"}
{"args": ["a", "--free", "128KB", "--block-size", "128KiB", "--method", "archive", "--bytes"], "files": {"a": "x"}, "exit": 1, "output": "Source:      1 file and 0 folders, taking 4096\nDestination: 128000 free, 131072-byte blocks\n\nMethod   Like   Holes  Links    Data   Overhead  Fits?\narchive  cp -a  kept   kept   131072  0 to 1224  no: 3072 short\n\nSwelling under archive: 1 file\nGrowth  Here   There  Why            File\n126976  4096  131072  larger blocks  .\n"}
{"args": ["a", "--free", "1MB", "--block-size", "512B", "--max-file-size", "1KB", "--method", "plain", "--bytes"], "files": {"a": "x"}, "exit": 0, "output": "Source:      1 file and 0 folders, taking 4096\nDestination: 1000000 free, 512-byte blocks, files up to 1000\n\nMethod  Like      Holes   Links  Data   Overhead  Fits?\nplain   rsync -a  filled  split   512  0 to 1224  yes: 998264 to spare\n"}
{"args": ["a", "--free", "1M", "--block-size", "128000", "--method", "sparse", "--bytes"], "files": {"a": "x"}, "exit": 0, "output": "Source:      1 file and 0 folders, taking 4096\nDestination: 1048576 free, 128000-byte blocks\n\nMethod  Like   Holes  Links    Data   Overhead  Fits?\nsparse  cp -r  kept   split  128000  0 to 1224  yes: 919352 to spare\n\nSwelling under sparse: 1 file\nGrowth  Here   There  Why            File\n123904  4096  128000  larger blocks  .\n"}
{"args": ["t", "--free", "64GB", "--block-size", "32K", "--max-file-size", "4294967295", "--no-holes", "--no-hard-links", "--no-symlinks"], "files": {"t/a": "x", "t/b": "hello"}, "exit": 0, "output": "Source:      2 files and 1 folder, taking 12.0 KiB\nDestination: 59.6 GiB free, 32768-byte blocks, files up to 4.0 GiB, no holes, no hard links, no symbolic links\n\nMethod   Like       Holes   Links      Data          Overhead  Fits?\nplain    rsync -a   filled  split  64.0 KiB  18 B to 35.5 KiB  yes: 59.6 GiB to spare\nlinks    rsync -aH  filled  kept   64.0 KiB  18 B to 35.5 KiB  yes: 59.6 GiB to spare\nsparse   cp -r      filled  split  64.0 KiB  18 B to 35.5 KiB  yes: 59.6 GiB to spare\narchive  cp -a      filled  kept   64.0 KiB  18 B to 35.5 KiB  yes: 59.6 GiB to spare\n\nSwelling under plain: 2 files\n  Growth     Here     There  Why            File\n28.0 KiB  4.0 KiB  32.0 KiB  larger blocks  a\n28.0 KiB  4.0 KiB  32.0 KiB  larger blocks  b\n"}
{"args": ["t", "--free", "1M", "--max-file-size", "4", "--no-symlinks", "--method", "archive", "--bytes"], "files": {"t/a": "x", "t/b": "hello"}, "exit": 1, "output": "Source:      2 files and 1 folder, taking 12288\nDestination: 1048576 free, 4096-byte blocks, files up to 4, no symbolic links\n\nMethod   Like   Holes  Links  Data    Overhead  Fits?\narchive  cp -a  kept   kept   8192  18 to 7704  no: a file is too large\n\nAbove the size limit: 1 file\nSize  File\n   5  b\n"}
{"args": ["t", "--fs", "fat32", "--free", "64000000000", "--bytes"], "files": {"t/12:30.txt": "x", "t/IMG_1.JPG": "x", "t/img_1.jpg": "x", "t/ok": "x"}, "exit": 1, "output": "Source:      4 files and 1 folder, taking 20480\nDestination: fat32, 64000000000 free, 32768-byte blocks, files up to 4294967295, no holes, no hard links, no symbolic links\n\nMethod   Like       Holes   Links    Data     Overhead  Fits?\nplain    rsync -a   filled  split  131072  61 to 33812  no: some of it can't be stored\nlinks    rsync -aH  filled  kept   131072  61 to 33812  no: some of it can't be stored\nsparse   cp -r      filled  split  131072  61 to 33812  no: some of it can't be stored\narchive  cp -a      filled  kept   131072  61 to 33812  no: some of it can't be stored\n\nCan't be stored: 3 names\nWhy         Name\nbad name    12:30.txt\ncase clash  IMG_1.JPG\ncase clash  img_1.jpg\n\nSwelling under plain: 4 files\nGrowth  Here  There  Why            File\n 28672  4096  32768  larger blocks  12:30.txt\n 28672  4096  32768  larger blocks  IMG_1.JPG\n 28672  4096  32768  larger blocks  img_1.jpg\n 28672  4096  32768  larger blocks  ok\n"}
{"args": ["t", "--fs", "ext4", "--free", "6168", "--block-size", "1024", "--method", "archive", "--bytes"], "files": {"t/12:30.txt": "x", "t/IMG_1.JPG": "x", "t/img_1.jpg": "x", "t/ok": "x"}, "exit": 0, "output": "Source:      4 files and 1 folder, taking 20480\nDestination: ext4, 6168 free, 1024-byte blocks, files up to 4398046510080\n\nMethod   Like   Holes  Links  Data    Overhead  Fits?\narchive  cp -a  kept   kept   4096  61 to 2068  yes: 4 to spare\n"}
{"args": ["t", "--fs", "exfat", "--free", "1000000", "--block-size", "4096", "--method", "sparse", "--bytes"], "files": {"t/Docs/a": "x", "t/docs/A": "x", "t/old./fine": "x", "t/old./why?": "x", "t/\u00c9": "x", "t/\u00e9": "x"}, "exit": 1, "output": "Source:      6 files and 4 folders, taking 40960\nDestination: exfat, 1000000 free, 4096-byte blocks, no holes, no hard links, no symbolic links\n\nMethod  Like   Holes   Links   Data     Overhead  Fits?\nsparse  cp -r  filled  split  24576  98 to 18200  no: some of it can't be stored\n\nCan't be stored: 6 names\nWhy         Name\ncase clash  Docs\ncase clash  docs\nbad name    old.\nbad name    old./why?\ncase clash  \u00c9\ncase clash  \u00e9\n"}
{"args": ["t", "--fs", "exfat", "--free", "1000000", "--max-file-size", "4", "--method", "plain", "--top", "1", "--bytes"], "files": {"t/a*": "x", "t/b|": "hello"}, "exit": 1, "output": "Source:      2 files and 1 folder, taking 12288\nDestination: exfat, 1000000 free, 131072-byte blocks, files up to 4, no holes, no hard links, no symbolic links\n\nMethod  Like      Holes   Links    Data      Overhead  Fits?\nplain   rsync -a  filled  split  262144  20 to 131616  no: a file is too large\n\nAbove the size limit: 1 file\nSize  File\n   5  b|\n\nCan't be stored: the first 1 of 2 names\nWhy       Name\nbad name  a*\n\nSwelling under plain: the top 1 of 2 files\nGrowth  Here   There  Why            File\n126976  4096  131072  larger blocks  a*\n"}
{"args": ["a:b", "--fs", "fat32", "--free", "1000000", "--max-file-size", "8589934592", "--method", "plain", "--top", "0", "--bytes"], "files": {"a:b/\u00df": "x", "a:b/SS": "x", "a:b/d/ss": "x", "a:b/.x y": "x"}, "exit": 0, "output": "Source:      4 files and 2 folders, taking 24576\nDestination: fat32, 1000000 free, 32768-byte blocks, files up to 4294967295, no holes, no hard links, no symbolic links\n\nMethod  Like      Holes   Links    Data     Overhead  Fits?\nplain   rsync -a  filled  split  131072  51 to 66636  yes: 802292 to spare\n\nSwelling under plain: 4 files\n"}
{"args": ["t", "--to", "d", "--fs", "xfs", "--free", "1000000", "--block-size", "2048", "--max-files", "2", "--method", "archive", "--bytes"], "files": {"t/a": "x", "t/A": "x", "d/keep": "x"}, "exit": 1, "output": "Source:      2 files and 1 folder, taking 12288\nDestination: xfs, 1000000 free, 2048-byte blocks, room for 2 files\n\nMethod   Like   Holes  Links  Data    Overhead  Fits?\narchive  cp -a  kept   kept   4096  18 to 5656  no: it makes too many files (3)\n"}
{"args": ["t", "--to", "nowhere"], "files": {"t/a": "x"}, "exit": 2, "output": "", "error_has": "--to"}
{"args": ["t", "--fs", "ext4"], "files": {"t/a": "x"}, "exit": 2, "output": "", "error_has": "--free"}
{"args": ["photos", "videos", "notes.txt", "--free", "1000000", "--bytes"], "files": {"photos/a.jpg": "x", "photos/b.jpg": "x", "videos/c.mp4": "x", "notes.txt": "x", "other/d": "x"}, "exit": 0, "output": "Source:      4 files and 2 folders, taking 24576\nDestination: 1000000 free, 4096-byte blocks\n\nMethod   Like       Holes   Links   Data     Overhead  Fits?\nplain    rsync -a   filled  split  16384  39 to 15536  yes: 968080 to spare\nlinks    rsync -aH  filled  kept   16384  39 to 15536  yes: 968080 to spare\nsparse   cp -r      kept    split  16384  39 to 15536  yes: 968080 to spare\narchive  cp -a      kept    kept   16384  39 to 15536  yes: 968080 to spare\n"}
{"args": ["a", "b", "c", "--fs", "ext4", "--free", "9000", "--method", "archive", "--bytes"], "files": {"a/x": "x", "b/x": "x", "c/x": "x"}, "exit": 1, "output": "Source:      3 files and 3 folders, taking 24576\nDestination: ext4, 9000 free, 4096-byte blocks, files up to 17592186040320\n\nMethod   Like   Holes  Links   Data     Overhead  Fits?\narchive  cp -a  kept   kept   12288  27 to 13296  no: 3315 short\n"}
{"args": ["notes.txt", "--fs", "fat32", "--free", "98912", "home/photos/", "--method", "plain", "--bytes"], "files": {"home/photos/a.jpg": "x", "home/other": "x", "notes.txt": "x"}, "exit": 0, "output": "Source:      2 files and 1 folder, taking 12288\nDestination: fat32, 98912 free, 32768-byte blocks, files up to 4294967295, no holes, no hard links, no symbolic links\n\nMethod  Like      Holes   Links   Data     Overhead  Fits?\nplain   rsync -a  filled  split  65536  13 to 33376  yes: 0 to spare\n\nSwelling under plain: 2 files\nGrowth  Here  There  Why            File\n 28672  4096  32768  larger blocks  home/photos/a.jpg\n 28672  4096  32768  larger blocks  notes.txt\n"}
{"args": ["--fs", "exfat", "--free", "10000000", "--max-file-size", "4", "--method", "plain", "--top", "2", "--bytes", "v", "p"], "files": {"v/a?": "hello", "v/b:": "x", "p/z*": "hello", "p/long": "longer"}, "exit": 1, "output": "Source:      4 files and 2 folders, taking 24576\nDestination: exfat, 10000000 free, 131072-byte blocks, files up to 4, no holes, no hard links, no symbolic links\n\nMethod  Like      Holes   Links    Data      Overhead  Fits?\nplain   rsync -a  filled  split  524288  42 to 263248  no: a file is too large\n\nAbove the size limit: the top 2 of 3 files\nSize  File\n   6  p/long\n   5  p/z*\n\nCan't be stored: the first 2 of 3 names\nWhy       Name\nbad name  p/z*\nbad name  v/a?\n\nSwelling under plain: the top 2 of 4 files\nGrowth  Here   There  Why            File\n126976  4096  131072  larger blocks  p/long\n126976  4096  131072  larger blocks  p/z*\n"}
{"args": ["a", "b", "--free", "1000000", "--max-files", "3", "--method", "links", "--bytes"], "files": {"a/x": "x", "b/y": "x"}, "exit": 1, "output": "Source:      2 files and 2 folders, taking 16384\nDestination: 1000000 free, 4096-byte blocks, room for 3 files\n\nMethod  Like       Holes   Links  Data     Overhead  Fits?\nlinks   rsync -aH  filled  kept   8192  18 to 12960  no: it makes too many files (4)\n"}
{"args": ["home/photos/", "--fs", "fat32", "--free", "98912", "--method", "plain", "--bytes"], "files": {"home/photos/a.jpg": "x"}, "exit": 0, "output": "Source:      1 file and 1 folder, taking 8192\nDestination: fat32, 98912 free, 32768-byte blocks, files up to 4294967295, no holes, no hard links, no symbolic links\n\nMethod  Like      Holes   Links   Data     Overhead  Fits?\nplain   rsync -a  filled  split  32768  13 to 33116  yes: 33028 to spare\n\nSwelling under plain: 1 file\nGrowth  Here  There  Why            File\n 28672  4096  32768  larger blocks  a.jpg\n"}
{"args": ["a", "gone", "b", "--free", "1G"], "files": {"a/x": "x", "b/y": "x"}, "exit": 2, "output": "", "error_has": "gone"}
{"args": ["a", "b/c/..", "--free", "1G"], "files": {"a/x": "x", "b/c/y": "x"}, "exit": 2, "output": "", "error_has": "b/c/.."}
{"args": ["home", "--to", "home/backup"], "files": {"home/f": "x", "home/backup/old": "x"}, "exit": 2, "output": "", "error_has": "home/backup"}
{"args": ["notes", "./home/", "--to", "other/../home/x/y", "--fs", "xfs", "--free", "1000000", "--block-size", "4096", "--max-files", "10", "--method", "archive", "--bytes"], "files": {"notes": "x", "other/o": "x", "home/x/y/f": "x"}, "exit": 2, "output": "", "error_has": "home/x/y"}
{"args": ["home", "--to", "home"], "files": {"home/f": "x"}, "exit": 2, "output": "", "error_has": "home"}
{"args": [".", "--to", "backup"], "files": {"f": "x", "backup/old": "x"}, "exit": 2, "output": "", "error_has": "backup"}
{"args": ["home", "--to", "home2", "--fs", "xfs", "--free", "1000000", "--block-size", "4096", "--max-files", "10", "--method", "archive", "--bytes"], "files": {"home/f": "x", "home2/old": "x"}, "exit": 0, "output": "Source:      1 file and 1 folder, taking 8192\nDestination: xfs, 1000000 free, 4096-byte blocks, room for 10 files\n\nMethod   Like   Holes  Links  Data   Overhead  Fits?\narchive  cp -a  kept   kept   4096  9 to 6476  yes: 989428 to spare\n"}
{"args": ["home/photos", "--to", "home/photos/..", "--fs", "xfs", "--free", "1000000", "--block-size", "4096", "--max-files", "10", "--method", "archive", "--bytes"], "files": {"home/photos/f": "x"}, "exit": 0, "output": "Source:      1 file and 1 folder, taking 8192\nDestination: xfs, 1000000 free, 4096-byte blocks, room for 10 files\n\nMethod   Like   Holes  Links  Data   Overhead  Fits?\narchive  cp -a  kept   kept   4096  9 to 6476  yes: 989428 to spare\n"}
{"args": ["t", "--fs", "tmpfs", "--free", "1000000", "--max-files", "3", "--method", "archive", "--bytes"], "files": {"t/a": "x", "t/b": "x"}, "exit": 0, "output": "Source:      2 files and 1 folder, taking 12288\nDestination: tmpfs, 1000000 free, 4096-byte blocks, room for 3 files\n\nMethod   Like   Holes  Links  Data    Overhead  Fits?\narchive  cp -a  kept   kept   8192  18 to 7704  yes: 984104 to spare\n"}
{"args": ["2025/photos", "2026/photos", "--free", "1000000", "--method", "archive", "--bytes"], "files": {"2025/photos/a": "x", "2026/photos/b": "x"}, "exit": 1, "output": "Source:      2 files and 2 folders, taking 16384\nDestination: 1000000 free, 4096-byte blocks\n\nMethod   Like   Holes  Links  Data     Overhead  Fits?\narchive  cp -a  kept   kept   8192  18 to 13000  no: some of it can't be stored\n\nCan't be stored: 2 names\nWhy        Name\nsame name  2025/photos\nsame name  2026/photos\n"}
{"args": ["t", "--fs", "btrfs", "--free", "10571", "--method", "archive", "--bytes"], "files": {"t/a": "x"}, "exit": 3, "output": "Source:      1 file and 1 folder, taking 8192\nDestination: btrfs, 10571 free, 4096-byte blocks\n\nMethod   Like   Holes  Links  Data   Overhead  Fits?\narchive  cp -a  kept   kept   4096  9 to 6476  unsure: it depends on the overhead\n"}
{"args": ["t", "--free", "4118", "--method", "links"], "files": {"t/a": "x", "t/empty": ""}, "exit": 3, "output": "Source:      2 files and 1 folder, taking 8.0 KiB\nDestination: 4.0 KiB free, 4096-byte blocks\n\nMethod  Like       Holes   Links     Data         Overhead  Fits?\nlinks   rsync -aH  filled  kept   4.0 KiB  22 B to 7.5 KiB  unsure: it depends on the overhead\n"}
{"args": ["b", "a", "a/", "--free", "1000000", "--method", "archive", "--bytes"], "files": {"a/x": "x", "b/y": "x"}, "exit": 0, "output": "Source:      2 files and 2 folders, taking 16384\nDestination: 1000000 free, 4096-byte blocks\n\nMethod   Like   Holes  Links  Data     Overhead  Fits?\narchive  cp -a  kept   kept   8192  18 to 12960  yes: 978848 to spare\n"}
{"args": ["a", "a/x", "--free", "1000000", "--method", "archive", "--bytes"], "files": {"a/x": "x"}, "exit": 0, "output": "Source:      2 files and 1 folder, taking 12288\nDestination: 1000000 free, 4096-byte blocks\n\nMethod   Like   Holes  Links  Data   Overhead  Fits?\narchive  cp -a  kept   kept   8192  9 to 7708  yes: 984100 to spare\n"}
{"args": ["a", "./a", "--free", "1000000", "--method", "archive", "--bytes"], "files": {"a/x": "x"}, "exit": 1, "output": "Source:      2 files and 2 folders, taking 16384\nDestination: 1000000 free, 4096-byte blocks\n\nMethod   Like   Holes  Links  Data     Overhead  Fits?\narchive  cp -a  kept   kept   8192  18 to 12960  no: some of it can't be stored\n\nCan't be stored: 2 names\nWhy        Name\nsame name  ./a\nsame name  a\n"}
{"args": ["y/photos", "x/Photos", "what?", "--fs", "exfat", "--free", "1000000", "--block-size", "4096", "--method", "sparse", "--bytes"], "files": {"x/Photos/a": "x", "y/photos/b": "x", "what?": "x"}, "exit": 1, "output": "Source:      3 files and 2 folders, taking 20480\nDestination: exfat, 1000000 free, 4096-byte blocks, no holes, no hard links, no symbolic links\n\nMethod  Like   Holes   Links   Data    Overhead  Fits?\nsparse  cp -r  filled  split  12288  18 to 9124  no: some of it can't be stored\n\nCan't be stored: 3 names\nWhy         Name\nbad name    what?\ncase clash  x/Photos\ncase clash  y/photos\n"}
{"args": ["12:30.txt", "--fs", "fat32", "--free", "1000000", "--max-file-size", "4", "--method", "plain", "--bytes"], "files": {"12:30.txt": "hello"}, "exit": 1, "output": "Source:      1 file and 0 folders, taking 4096\nDestination: fat32, 1000000 free, 32768-byte blocks, files up to 4, no holes, no hard links, no symbolic links\n\nMethod  Like      Holes   Links   Data  Overhead  Fits?\nplain   rsync -a  filled  split  32768  0 to 200  no: a file is too large\n\nAbove the size limit: 1 file\nSize  File\n   5  .\n\nSwelling under plain: 1 file\nGrowth  Here  There  Why            File\n 28672  4096  32768  larger blocks  .\n"}
{"args": ["t", "--to", "notes", "--fs", "xfs", "--free", "1000000", "--block-size", "4096", "--max-files", "10"], "files": {"t/a": "x", "notes": "x"}, "exit": 2, "output": "", "error_has": "notes"}
