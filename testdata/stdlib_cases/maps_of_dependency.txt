A method of a dependency's map type may write to it.

$ reqfields
main.go:22:13: Client is built without header
    main.go:24:2: calls Client.Sign
    main.go:16:2: c.header.Set("Token", token) writes to a nil map
exit 1

-- main.go --
package main

import "net/http"

type Client struct {
	name   string
	header http.Header
}

func (c *Client) Token() string {
	c.header.Del("Cookie")
	return c.header.Get("Token")
}

func (c *Client) Sign(token string) {
	c.header.Set("Token", token)
}

func main() {
	reader := &Client{name: "reader"}
	reader.Token()
	writer := &Client{name: "writer"}
	writer.Token()
	writer.Sign("a")
}
