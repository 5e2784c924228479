// Package controller has gained fields since some of its construction sites were written.
package controller

import (
	"errors"
	"sync"
)

type Controller struct {
	Name    string
	Shards  int
	OnError func(error)

	retries map[string]int
	labels  map[string]string
	history []string
	once    sync.Once
	seen    map[string]bool
}

func New(name string) *Controller {
	return &Controller{Name: name, Shards: 4, retries: map[string]int{}}
}

// ForCanary was written before there were retries.
func ForCanary() *Controller {
	return &Controller{Name: "canary", Shards: 1}
}

func (c *Controller) Reconcile(key string) {
	c.once.Do(func() { c.seen = map[string]bool{} })
	c.seen[key] = true
	c.history = append(c.history, key+c.labels[key])
	if key == "" {
		c.retry(key, errors.New("no key"))
	}
}

func (c *Controller) Shard(key string) int { return len(key) % c.Shards }

func (c *Controller) retry(key string, err error) {
	if c.OnError != nil {
		c.OnError(err)
	}
	c.retries[key]++
}
