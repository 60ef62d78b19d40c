# Notes

## Rules that must always hold
1. When I'm told that a file is embedded at an offset, its bytes really are there.
2. A copy of a retired file is found wherever it is, and a base64 copy at any alignment.
3. A file is marked clear only when nothing that it contains or references, through however many other files, is known to be retired.
4. The plan has every affected file once, and an inner asset comes before its containers.
5. I can't download an affected file without being warned.
6. An upload or a retirement that was acknowledged is kept, and gets searched, even if the server crashes.
7. Only designers change files, only brand managers retire them, and strangers see nothing.
