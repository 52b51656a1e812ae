"""send.py HOST PORT: sends standard input to the server, and prints all that comes back."""
import socket
import sys

with socket.create_connection((sys.argv[1], int(sys.argv[2]))) as server:
    server.sendall(sys.stdin.buffer.read())
    server.shutdown(socket.SHUT_WR)
    for line in server.makefile(encoding="utf-8"):
        print(line, end="", flush=True)
